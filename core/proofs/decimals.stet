// Why padding a number's digits keeps their value.
part of decimals

proof fn zeros_add_nothing(count: Int, digits: [u8]) {
  decreases max(count, 0) + digits.size
  claim value_of_digits(repeated_byte('0', count) + digits, 10) == value_of_digits(digits, 10)

  if digits.size > 0 {
    zeros_add_nothing(count, digits[..digits.size - 1])
  } else if count > 0 {
    zeros_add_nothing(count - 1, digits)
  }
}

proof fn digits_are_chars(digits: [u8]) {
  require every digit in digits { '0' <= digit <= '9' }
  claim digits.char_count() == digits.size

  if digits.size > 0 { digits_are_chars(digits[..digits.size - 1]) }
}
