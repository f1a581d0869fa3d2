test "familiar numbers get their familiar numerals" {
  expect format(1) == "i"
  expect format(4) == "iv"
  expect format(12) == "xii"
  expect format(49) == "xlix"
  expect format(1666) == "mdclxvi"
  expect format(1994) == "mcmxciv"
  expect format(3888) == "mmmdccclxxxviii"
  expect format(3999) == "mmmcmxcix"
}

test "a number outside 1 to 3999 has no numeral" {
  expect format(each(Int.min_value(), -1, 0, 4000, Int.max_value())) is none
}

const symbols: List<(Int, Text)> = [
  (1000, "m"),
  (900, "cm"),
  (500, "d"),
  (400, "cd"),
  (100, "c"),
  (90, "xc"),
  (50, "l"),
  (40, "xl"),
  (10, "x"),
  (9, "ix"),
  (5, "v"),
  (4, "iv"),
  (1, "i"),
]

// The schoolbook method, which knows nothing of decimal places: take the largest symbol that fits.
fn greedy_numeral(number: Int) -> Text {
  var text = "", left = number
  for (value, symbol) in symbols {
    while left >= value {
      text.add(symbol)
      left -= value
    }
  }

  text
}

test "every numeral is the one that the schoolbook method gives" {
  for number in 1..=3999 { expect format(number) == greedy_numeral(number) }
}
