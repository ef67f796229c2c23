// Why the numerals that are written stand for the right numbers.
part of numeral

proof fn zeros_add_nothing(count: Int, digits: [u8]) {
  claim value_of_digits(repeated_byte('0', count) + digits, 10) == value_of_digits(digits, 10)
}

proof fn whole_reads_back(number: Int) {
  require number >= 0
  claim decimal(number).size > 0 and are_digits(decimal(number))
  claim value_of_whole(decimal(number)) == Rational(number, 1)
}

proof fn padding_keeps_value(number: Int, width: Int) {
  spec digits = decimal(number).pad_start(width, '0')

  require number >= 0

  claim are_digits(digits) and value_of_whole(digits) == Rational(number, 1)

  zeros_add_nothing(width - decimal(number).char_count(), decimal(number))
}

proof fn point_divides(digits: [u8], point: Int) {
  spec whole = value_of_whole(digits) else rational.zero()

  require are_digits(digits), 0 < point <= digits.size

  claim value_of(digits[..point] + ['.'] + digits[point..])
    == whole.over(Rational(big.power(10, digits.size - point), 1))
  claim value_of(digits) == whole.over(rational.one()) and whole.over(rational.one()) == whole

  text = digits[..point] + ['.'] + digits[point..]
  prove text.replace(",", ".") == text and digits.replace(",", ".") == digits
  cut_join(digits[..point], '.', digits[point..])
  cut_join(digits, '.', [])
  rational.identities(whole)
  rational.arithmetic(1, 1, 1, 1)
}

proof fn fraction_reads_back(whole: Int, top: Int, bottom: Int) {
  spec fraction = decimal(top) + ['/'] + decimal(bottom)

  require whole >= 0, top >= 0, bottom > 0

  claim value_of(decimal(whole)) == Rational(whole, 1)
  claim value_of(fraction) == Rational(top, bottom)
  claim value_of(decimal(whole) + [' '] + fraction)
    == Rational(whole, 1).plus(Rational(top, bottom))
  claim are_digits(decimal(whole)) and are_digits(decimal(top))

  whole_reads_back(whole)
  whole_reads_back(top)
  whole_reads_back(bottom)
  point_divides(decimal(whole), 1)
  cut_join(decimal(top), '/', decimal(bottom))
  cut_join(decimal(whole), ' ', fraction)
  cut_join(fraction, ' ', [])
  prove (decimal(whole) + [' '] + fraction).has('/')
  rational.arithmetic(bottom, 1, 0, 1)
  rational.arithmetic(top, 1, bottom, 1)
  rational.arithmetic(top, 1, 1, bottom)
}
