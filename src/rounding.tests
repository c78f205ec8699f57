fn both_ways(number: Str, precision: Precision) -> Text {
  Direction.all.map(direction => round(number, precision, direction).utf8_lossy()).join(" ")
}

test "significant digits count from the first that isn't 0" {
  expect both_ways("268.21374511718750", 4) == "268.2 268.3"
  expect both_ways("0.00123678", 3) == "0.00123 0.00124"
  expect both_ways("007.1289", 3) == "007.12 007.13"
  expect both_ways("1.00204", 4) == "1.002 1.003"
}

test "only digits after the point are dropped, and one stays there" {
  expect both_ways("101325.78", 3) == "101325.7 101325.8"
  expect both_ways("1.25", 1) == "1.2 1.3"
}

test "a zero keeps one digit after the point" {
  expect both_ways("0.00000E+00", each(1, 3, 17)) == "0.0E+00 0.0E+00"
  expect both_ways("-.000", 3) == "-.0 -.0"
}

test "whole numbers and short ones stay as printed" {
  number = each("14567", "-0", "12345e-3", "12345.E2", "1234-105", "0.5", "0.00125", "12345.6")
  expect both_ways(number, 3) == "{number} {number}"
}

test "the sign, the exponent and a missing 0 stay as printed" {
  expect both_ways("-0.32478E+02", 3) == "-0.325E+02 -0.324E+02"
  expect both_ways("+.045678d0", 3) == "+.0456d0 +.0457d0"
  expect both_ways("-.12341+105", 3) == "-.124+105 -.123+105"
}

test "a carry may leave one digit more" {
  expect both_ways("9.99996", 4) == "9.999 10.000"
  expect both_ways("0.09991", 2) == "0.099 0.100"
  expect both_ways("-.99996", 4) == "-1.0000 -.9999"
  expect both_ways("9.99996+105", 4) == "9.999+105 10.000+105"
}

test "dropping zeros changes nothing, but any other digit counts" {
  expect both_ways("-0.25000E+01", 3) == "-0.250E+01 -0.250E+01"
  expect both_ways("0.1000000000000000000000001", 17) == "0.10000000000000000 0.10000000000000001"
}

test "a double's limits don't matter" {
  expect both_ways("1.7976931348623157E+308", 3) == "1.79E+308 1.80E+308"
  expect both_ways("1.2345e-999", 3) == "1.23e-999 1.24e-999"
}

// Prints a count of units, each worth the last of `places` digits after the point.
fn printed(units: Int, places: Int) -> Text {
  text = units.abs().zero_pad(places + 1)
  "{if units < 0 { "-" } else { "" }}{text[..text.size - places]}.{text[text.size - places..]}"
}

test "rounding agrees with dividing a whole number" (units: i32, precision: Precision, zeros: u8) {
  scaled = Int(units) * 10.pow(Int(zeros) % 4)
  places = each(1..14)
  extra = if scaled == 0 { places } else { "{scaled.abs()}".size - precision }
  dropped = extra.clamp(0, places - 1)
  down = printed(scaled.floor_div(10.pow(dropped)), places - dropped)
  up = printed(scaled.ceil_div(10.pow(dropped)), places - dropped)
  expect both_ways(printed(scaled, places), precision) == "{down} {up}"
}
