// Converts between numbers and lowercase roman numerals.

pub module

must be proved
must not panic
must terminate

// The largest number that has a numeral, which is "mmmcmxcix".
pub const largest = 3999

type Digit = Int where 0 <= it <= 9

// The letters that are worth one, five and ten units of a decimal place.
data Place { one: Ascii, five: Ascii, ten: Ascii } where one != five and five != ten and ten != one

const hundreds = Place { one: 'c', five: 'd', ten: 'm' }
const tens = Place { one: 'x', five: 'l', ten: 'c' }
const units = Place { one: 'i', five: 'v', ten: 'x' }

// Returns a number's numeral, such as "xii" for 12, or none if it isn't from 1 to 3999.
pub fn format(number: Int) -> Text? {
  claim (result is not none) == (1 <= number <= 3999)
  claim if result is some(text) { text.bytes == numeral(number) }

  if not (1 <= number <= largest) { return none }

  var text = ""
  for _ in 0..number / 1000 { text.push('m') }
  hundreds.write(number / 100 % 10, edit text)
  tens.write(number / 10 % 10, edit text)
  units.write(number % 10, edit text)
  text
}

fn Place.write(self, digit: Digit, edit text: Text) {
  claim text.bytes == (old text).bytes + spelling(digit, @one, @five, @ten)

  if digit == 4 or digit == 9 {
    text.push(@one)
    text.push(if digit == 4 { @five } else { @ten })
  } else {
    if digit >= 5 { text.push(@five) }
    for _ in 0..digit % 5 { text.push(@one) }
  }
}

// Returns the number that a numeral stands for, such as 12 for "xii". It returns none for any text
// that `format` wouldn't write, such as "iiii", "vx", "XII" or "xii.".
pub fn parse(text: Str) -> Int? {
  claim if result is some(number) { 1 <= number <= 3999 and text.bytes == numeral(number) }
  claim every number in 1..=3999 {
    if text.bytes == numeral(number) { result == number }
  }

  (thousand, after_thousands) = read_up_to_three('m', text.bytes)
  (hundred, after_hundreds) = hundreds.read(after_thousands)
  (ten, after_tens) = tens.read(after_hundreds)
  (unit, rest) = units.read(after_tens)

  // If the text is a number's numeral, each read has found that number's digit.
  prove every number in 1..=3999 {
    if text.bytes == numeral(number) {
      rest.size == 0 and number == thousand * 1000 + hundred * 100 + ten * 10 + unit
    }
  } by {
    if text.bytes == numeral(number) {
      spec u = spelling(number % 10, 'i', 'v', 'x')
      spec t = spelling(number / 10 % 10, 'x', 'l', 'c')
      spec h = spelling(number / 100 % 10, 'c', 'd', 'm')
      prove thousand == number / 1000
      prove after_thousands == h + t + u
      prove hundred == number / 100 % 10
      prove after_hundreds == t + u
      prove ten == number / 10 % 10
      prove after_tens == u
      prove unit == number % 10
    }
  }

  if text.is_empty() or not rest.is_empty() { return none }
  thousand * 1000 + hundred * 100 + ten * 10 + unit
}

// Returns the digit that the letters begin with, and the letters after it. Zero takes no letters.
fn Place.read(self, letters: [u8]) -> (Digit, [u8]) {
  claim letters == spelling(result.0, @one, @five, @ten) + result.1
  claim every digit in 0..=9 {
    spelled = spelling(digit, @one, @five, @ten)
    if spelled.is_prefix_of(letters) and not @has_letter(letters.get(spelled.size)) {
      result.0 == digit
    }
  }

  if letters.get(0) == @one and letters.get(1) == @ten { return (9, letters[2..]) }
  if letters.get(0) == @one and letters.get(1) == @five { return (4, letters[2..]) }
  if letters.get(0) != @five { return read_up_to_three(@one, letters) }
  (ones, rest) = read_up_to_three(@one, letters[1..])
  (5 + ones, rest)
}

// Returns how many times a letter is repeated at the start, up to three, and the letters after
// that.
fn read_up_to_three(letter: u8, letters: [u8]) -> (Digit, [u8]) {
  claim result.0 <= 3 and letters == repeated_byte(letter, result.0) + result.1
  claim result.0 == 3 or result.1.get(0) != letter

  var count = 0
  while count < 3 and letters.get(count) == letter { count += 1 }
  (count, letters[count..])
}

spec fn Place.has_letter(self, letter: u8?) -> Bool {
  letter == @one or letter == @five or letter == @ten
}

// The canonical numeral of a number from 1 to 3999. It spells each decimal digit in turn.
pub spec fn numeral(number: Int) -> [u8] {
  repeated_byte('m', number / 1000)
    + spelling(number / 100 % 10, 'c', 'd', 'm')
    + spelling(number / 10 % 10, 'x', 'l', 'c')
    + spelling(number % 10, 'i', 'v', 'x')
}

// How a digit is spelled, where i, v and x stand for the letters of its place.
spec fn spelling(digit: Int, i: u8, v: u8, x: u8) -> [u8] {
  match digit {
    1 => [i]
    2 => [i, i]
    3 => [i, i, i]
    4 => [i, v]
    5 => [v]
    6 => [v, i]
    7 => [v, i, i]
    8 => [v, i, i, i]
    9 => [i, x]
    else => []
  }
}

// Nothing is lost in either direction.
pub proof fn number_reads_back(number: Int) {
  require 1 <= number <= 3999

  claim format(number) is some(text) and parse(text) == number
}

pub proof fn numeral_writes_back(text: Str) {
  claim if parse(text) is some(number) { format(number) is some(written) and written == text }
}
