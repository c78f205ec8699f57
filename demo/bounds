# What's physical in sea.log. Blank lines, and lines like this, are skipped.
sst {271..310 fill 9.96921e36 -999}
rain {0.. patchy} mm
level {} u,v= {-150..150} {-150..150}
