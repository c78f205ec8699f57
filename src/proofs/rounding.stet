// Relates edits of a number's digits to its value.
part of rounding

proof fn value_of_parts(text: [u8], at: Int) {
  require 0 <= at <= text.size, are_digits(text)
  decreases text.size

  spec unit = Int(10).power(text.size - at)
  spec rest = value_of_digits(text, 10) - value_of_digits(text[..at], 10) * unit
  claim 0 <= rest < unit
  claim (rest == 0) == every place in at..text.size { text[place] == '0' }

  if at < text.size { value_of_parts(text[..text.size - 1], at) }
}

proof fn carry_adds_one(whole: [u8], sum: [u8], nines: Int) {
  require 0 <= nines <= whole.size, nines < sum.size
  require every back in 1..nines + 1 {
    whole[whole.size - back] == '9' and sum[sum.size - back] == '0'
  }

  require value_of_digits(sum[..sum.size - nines], 10)
    == value_of_digits(whole[..whole.size - nines], 10) + 1
  decreases nines
  claim value_of_digits(sum, 10) == value_of_digits(whole, 10) + 1

  if nines > 0 {
    carry_adds_one(whole[..whole.size - 1], sum[..sum.size - 1], nines - 1)
  }
}

proof fn reads_back(number: [u8], sign: [u8], whole: [u8], fraction: [u8], exponent: [u8]) {
  require number == sign + whole + "." + fraction + exponent
  require sign == "" or sign == "+" or sign == "-"
  require are_digits(whole), are_digits(fraction), exponent.get(0) is not some('0'..='9')
  claim sign_of(number) == sign
  claim whole_of(number) == whole
  claim fraction_of(number) == fraction
  claim exponent_of(number) == exponent

  prove number[sign.size + whole.size] == '.'
  prove whole_end(number) == sign.size + whole.size
}
