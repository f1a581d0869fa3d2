// Why a book can't be numbered, and how a designer is told.

part of folios

// Why a book can't be numbered. Each case holds the index of the first run that's at fault. If
// that run has several reasons, it gets the one that comes first here.
pub type Refusal =
  | no_pages(Size)
  | odd_plates(Size)
  | restarting_plates(Size)
  | too_large_for_roman(Size)
  | too_long(Size)
  | false_numeral(Size)

Refusal is Shown {
  fn text(self) -> Text {
    // A designer only sees the words, so they have to name the run that's at fault.
    claim self is :no_pages(run)
        | :odd_plates(run)
        | :restarting_plates(run)
        | :too_large_for_roman(run)
        | :too_long(run)
        | :false_numeral(run)
      and result.bytes.starts_with("the run at index ".bytes + signed_decimal(run) + " ".bytes)

    match self {
      :no_pages(run) => "the run at index {run} needs at least one page"
      :odd_plates(run) => "the run at index {run} needs an even number of pages for its plates"
      :restarting_plates(run) => "the run at index {run} has plates, which can't restart"
      :too_large_for_roman(run) =>
        "the run at index {run} needs a roman numeral above {roman.largest}"
      :too_long(run) => "the run at index {run} takes the book past {max_pages} pages"
      :false_numeral(run) =>
        "the run at index {run} has a prefix that makes a roman numeral that isn't canonical"
    }
  }
}

// Returns whether a prefix would run into one of these pages' numerals, and make a false one such
// as "iiii" or "vx". A citation has to lead back to its page, and a false numeral must never lead
// to one.
fn prefix_makes_false_numeral(prefix: Str, first: Int, last: Int) -> Bool {
  require 1 <= first <= last <= roman.largest

  claim result
    == any number in first..=last { is_false_numeral(prefix.bytes + roman.numeral(number)) }

  if prefix.is_empty() or not prefix.bytes.all(byte => is_roman_letter(byte)) { return false }
  for number in first..=last {
    numeral = roman.format(number) else panic("a roman page's number always has a numeral")
    if roman.parse(prefix + numeral) is none { return true }
  }

  false
}

fn is_roman_letter(byte: u8) -> Bool { byte is 'i' | 'v' | 'x' | 'l' | 'c' | 'd' | 'm' }
