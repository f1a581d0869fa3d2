// Why a book can't be numbered, and how a designer is told.

part of folios

// Why a book can't be numbered. Each case holds the index of the first run that's at fault. If
// that run has several reasons, it gets the one that comes first here.
pub type Refusal =
  | no_pages(Size)
  | odd_plates(Size)
  | restarting_plates(Size)
  | too_large_for_roman(Size)
  | too_long(Size)
  | false_numeral(Size)

Refusal is Shown {
  fn text(self) -> Text {
    // A designer only sees the words, so they have to name the run that's at fault.
    claim self is :no_pages(run)
        | :odd_plates(run)
        | :restarting_plates(run)
        | :too_large_for_roman(run)
        | :too_long(run)
        | :false_numeral(run)
      and result.bytes.starts_with("the run at index ".bytes + signed_decimal(run) + " ".bytes)

    match self {
      :no_pages(run) => "the run at index {run} needs at least one page"
      :odd_plates(run) => "the run at index {run} needs an even number of pages for its plates"
      :restarting_plates(run) => "the run at index {run} has plates, which can't restart"
      :too_large_for_roman(run) =>
        "the run at index {run} needs a roman numeral above {roman.largest}"
      :too_long(run) => "the run at index {run} takes the book past {max_pages} pages"
      :false_numeral(run) =>
        "the run at index {run} has a prefix that makes a roman numeral that isn't canonical"
    }
  }
}

// Fails with the first reason that applies to a run. Its first page would get `first_number`, and
// the book has room for `room` more pages.
inline fn check_run(run: Run, index: Size, first_number: PageNumber, room: Size) fails Refusal {
  // Skipping an empty run would silently lose its restart.
  if run.pages < 1 { fail :no_pages(index) }

  if run.kind == :plates {
    if run.pages % 2 == 1 { fail :odd_plates(index) }
    if run.restarts { fail :restarting_plates(index) }
  }

  needs_numerals = run.style == :roman and run.kind != :plates
  if needs_numerals and run.pages > roman.largest - first_number + 1 {
    fail :too_large_for_roman(index)
  }

  if run.pages > room { fail :too_long(index) }

  if needs_numerals
      and prefix_makes_false_numeral(run.prefix, first_number, first_number + run.pages - 1) {
    fail :false_numeral(index)
  }
}

// Returns whether a prefix would run into one of these pages' numerals, and make a false one such
// as "iiii" or "vx". A citation has to lead back to its page, and a false numeral must never lead
// to one.
fn prefix_makes_false_numeral(prefix: Str, first: Int, last: Int) -> Bool {
  require 1 <= first <= last <= roman.largest

  claim result
    == any number in first..=last { is_false_numeral(prefix.bytes + roman.numeral(number)) }

  if prefix.is_empty() or not prefix.bytes.all(byte => is_roman_letter(byte)) { return false }
  for number in first..=last {
    numeral = roman.format(number) else panic("a roman page's number always has a numeral")
    if roman.parse(prefix + numeral) is none { return true }
  }

  false
}

fn is_roman_letter(byte: u8) -> Bool { byte is 'i' | 'v' | 'x' | 'l' | 'c' | 'd' | 'm' }
