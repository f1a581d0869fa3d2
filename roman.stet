// Converts between numbers and lowercase roman numerals.

pub module

must be proved
must not panic

// The largest number that has a numeral, which is "mmmcmxcix".
pub const largest = 3999

type Digit = Int where 0 <= it <= 9

// The letters that are worth one, five and ten units of a decimal place.
data Place { one: Ascii, five: Ascii, ten: Ascii }

const hundreds = Place { one: 'c', five: 'd', ten: 'm' }
const tens = Place { one: 'x', five: 'l', ten: 'c' }
const units = Place { one: 'i', five: 'v', ten: 'x' }

// Returns a number's numeral, such as "xii" for 12, or none if it isn't from 1 to 3999.
pub fn format(number: Int) -> Text? {
  claim (result is not none) == (1 <= number <= 3999)
  claim if result is some(text) { text.bytes == numeral(number) }

  if not (1 <= number <= largest) { return none }

  var text = ""
  for _ in 0..number / 1000 { text.push('m') }
  hundreds.write(number / 100 % 10, edit text)
  tens.write(number / 10 % 10, edit text)
  units.write(number % 10, edit text)
  text
}

fn Place.write(self, digit: Digit, edit text: Text) {
  claim text.bytes == (old text).bytes + spelling(digit, @one, @five, @ten)

  if digit == 4 or digit == 9 {
    text.push(@one)
    text.push(if digit == 4 { @five } else { @ten })
  } else {
    if digit >= 5 { text.push(@five) }
    for _ in 0..digit % 5 { text.push(@one) }
  }
}

// The canonical numeral of a number from 1 to 3999. It spells each decimal digit in turn.
pub spec fn numeral(number: Int) -> [u8] {
  repeated_byte('m', number / 1000)
    + spelling(number / 100 % 10, 'c', 'd', 'm')
    + spelling(number / 10 % 10, 'x', 'l', 'c')
    + spelling(number % 10, 'i', 'v', 'x')
}

// How a digit is spelled, where i, v and x stand for the letters of its place.
spec fn spelling(digit: Int, i: u8, v: u8, x: u8) -> [u8] {
  match digit {
    1 => [i]
    2 => [i, i]
    3 => [i, i, i]
    4 => [i, v]
    5 => [v]
    6 => [v, i]
    7 => [v, i, i]
    8 => [v, i, i, i]
    9 => [i, x]
    else => []
  }
}
