// Assigns a folio, which is a printed page number, to each physical page of a book. This file has
// the runs that go in and the entries that come out, and each job on them has a part of its own.

pub module

must be proved
must only panic explicitly
must terminate

import bytes { Bytes }
import json { Json }
import ./roman

part numbering, refusals, references, formats

// The claims are written in terms of these definitions, which are never compiled. Some look like
// copies of the code that they check, and have to stay separate, or one slip would change both.
part definitions/citations, definitions/entries, definitions/faults, definitions/layout

// The most physical pages that a book can have, counting its blanks.
pub const max_pages = 1_000_000

// Roman numerals are lowercase.
pub type Style = roman | arabic

// How a run's pages are counted and printed.
pub type RunKind =
  | ordinary  // Each page prints its number.
  | blind  // The pages are numbered as usual, but print nothing.
  | blind_opener  // The first page is blind, and the rest print.
  | plates  // Whole leaves that aren't counted. They open on a recto, and have no style or prefix.

// Some consecutive pages that are numbered alike, such as a preface, a chapter or an appendix.
pub data Run {
  pages: Int,
  style: Style,
  // Whether the first page is numbered 1. Otherwise it carries on from the page before it.
  restarts: Bool = false,
  // Whether the first page has to be a right-hand one. If it would fall on a verso, a blank goes
  // there.
  opens_on_recto: Bool = false,
  kind: RunKind = :ordinary,
  // What goes directly before each number, such as "A-". The next run doesn't inherit it.
  prefix: Text = "",
}

// What a physical page is.
pub type PageKind =
  | printed  // It shows its number.
  | blind    // It has a number, but doesn't show it.
  | blank    // It's an empty verso, which is counted.
  | plate    // It isn't counted, and has no number.

pub type PageNumber = Int where it >= 1

// The entry for one physical page. `run` is the index of the run that it belongs to. A blank verso
// belongs to the run before it, and has a number though it prints none. A plate has no style,
// prefix or number, so it can't pass for a numbered page.
pub data Folio {
  run: Size,
  number: PageNumber?,
  // A run's pages share one copy, so a long prefix takes no more memory for having many pages.
  prefix: Frozen<Text>? = none,
  // The two small fields are side by side, which keeps an entry small.
  style: Style?,
  kind: PageKind = :printed,
}
  where if number is some(counted) {
    kind != :plate
      and style is not none
      and (kind == :blank or style == :arabic or counted <= roman.largest)
  } else {
    kind == :plate and style is none and prefix is none
  }

// Returns what's printed on the page, such as "xii" or "A-2". That's empty for a blank verso, a
// blind page or a plate.
pub fn Folio.printed(self) -> Text {
  claim never panics
  claim result.is_empty() == (@kind != :printed)
  claim if @kind == :printed { reads_as(self, result.bytes) }

  if @kind != :printed { return "" }
  @citation() else panic("a printed page always has a citation")
}

// Returns what contents or an index call the page, such as "xii" or "A-2", whether or not it's
// printed there. A blank or a plate has no citation.
pub fn Folio.citation(self) -> Text? {
  claim never panics
  claim (result is none) == (@kind is :blank | :plate)
  claim if result is some(text) { reads_as(self, text.bytes) }

  if @kind is :blank | :plate { return none }
  number = @number else panic("only a plate has no number")
  written = match @style else panic("only a plate has no style") {
    :roman => roman.format(number) else panic("a roman folio's number always has a numeral")
    :arabic => "{number}"
  }

  if @prefix is some(prefix) { prefix.value + written } else { written }
}
