node01:125
node02:125
node03:125
node04:125
node05:125
node06:125
node07:125
node08:125
node09:125
node10:125
node11:125
node12:125
node13:125
node14:125
node15:125
node16:125
node17:125
node18:125
node19:125
node20:125
node21:125
node22:125
node23:125
node24:125
node25:125
node26:125
node27:125
node28:125
node29:125
node30:125
node31:125
node32:125
