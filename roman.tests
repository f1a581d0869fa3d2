test "familiar numbers get their familiar numerals" {
  expect format(1) == "i"
  expect format(4) == "iv"
  expect format(12) == "xii"
  expect format(49) == "xlix"
  expect format(1666) == "mdclxvi"
  expect format(1994) == "mcmxciv"
  expect format(3888) == "mmmdccclxxxviii"
  expect format(3999) == "mmmcmxcix"
}

test "a number outside 1 to 3999 has no numeral" {
  expect format(each(Int.min_value(), -1, 0, 4000, Int.max_value())) is none
}

const symbols: List<(Int, Text)> = [
  (1000, "m"),
  (900, "cm"),
  (500, "d"),
  (400, "cd"),
  (100, "c"),
  (90, "xc"),
  (50, "l"),
  (40, "xl"),
  (10, "x"),
  (9, "ix"),
  (5, "v"),
  (4, "iv"),
  (1, "i"),
]

// The schoolbook method, which knows nothing of decimal places: take the largest symbol that fits.
fn greedy_numeral(number: Int) -> Text {
  var text = "", left = number
  for (value, symbol) in symbols {
    while left >= value {
      text.add(symbol)
      left -= value
    }
  }

  text
}

test "every numeral is the one that the schoolbook method gives" {
  for number in 1..=3999 { expect format(number) == greedy_numeral(number) }
}

test "every numeral reads back as its number" {
  for number in 1..=3999 { expect parse(greedy_numeral(number)) == number }
}

test "a numeral that isn't canonical is rejected" {
  expect parse(each("iiii", "vx", "vv", "iix", "ivi", "ixi", "il", "ic", "im", "viv")) is none
  expect parse(each("viiii", "xxxx", "xcx", "lxl", "dd", "cmc", "cmm", "mmmm")) is none
}

test "text that isn't just a lowercase numeral is rejected" {
  expect parse(each("", " ", "12", "XII", "xIi", " xii", "xii.", "x ii", "xii\n", "ⅻ")) is none
}

test "a numeral in capitals is accepted once it's lowered, as README.md advises" {
  expect parse(each("XII", "xIi").lower_ascii()) == 12
}

test "of all the words of up to six roman letters, only the schoolbook's are accepted" {
  numbers = Map.of_pairs(List.filled_by(3999, at => (greedy_numeral(at + 1), at + 1)))
  var words: List<Text> = [""]
  for _ in 0..6 {
    words = words.flat_map(word => "ivxlcdm".char_list().map(letter => "{word}{letter}"))
    for word in words { expect parse(word) == numbers.get(word) }
  }
}
