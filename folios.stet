// Assigns a folio, which is a printed page number, to each physical page of a book.

pub module

must be proved
must only panic explicitly
must terminate

import bytes { Bytes }
import json { Json }
import ./roman

part references, formats

// The claims are written in terms of these definitions, which are never compiled. Some look like
// copies of the code that they check, and have to stay separate, or one slip would change both.
part definitions/citations, definitions/entries, definitions/faults, definitions/layout

// The most physical pages that a book can have, counting its blanks.
pub const max_pages = 1_000_000

// Roman numerals are lowercase.
pub type Style = roman | arabic

// How a run's pages are counted and printed.
pub type RunKind =
  | ordinary  // Each page prints its number.
  | blind  // The pages are numbered as usual, but print nothing.
  | blind_opener  // The first page is blind, and the rest print.
  | plates  // Whole leaves that aren't counted. They open on a recto, and have no style or prefix.

// Some consecutive pages that are numbered alike, such as a preface, a chapter or an appendix.
pub data Run {
  pages: Int,
  style: Style,
  // Whether the first page is numbered 1. Otherwise it carries on from the page before it.
  restarts: Bool = false,
  // Whether the first page has to be a right-hand one. If it would fall on a verso, a blank goes
  // there.
  opens_on_recto: Bool = false,
  kind: RunKind = :ordinary,
  // What goes directly before each number, such as "A-". The next run doesn't inherit it.
  prefix: Text = "",
}

// What a physical page is.
pub type PageKind =
  | printed  // It shows its number.
  | blind    // It has a number, but doesn't show it.
  | blank    // It's an empty verso, which is counted.
  | plate    // It isn't counted, and has no number.

pub type PageNumber = Int where it >= 1

// The entry for one physical page. `run` is the index of the run that it belongs to. A blank verso
// belongs to the run before it, and has a number though it prints none. A plate has no style,
// prefix or number, so it can't pass for a numbered page.
pub data Folio {
  run: Size,
  number: PageNumber?,
  // A run's pages share one copy, so a long prefix takes no more memory for having many pages.
  prefix: Frozen<Text>? = none,
  // The two small fields are side by side, which keeps an entry small.
  style: Style?,
  kind: PageKind = :printed,
}
  where if number is some(counted) {
    kind != :plate
      and style is not none
      and (kind == :blank or style == :arabic or counted <= roman.largest)
  } else {
    kind == :plate and style is none and prefix is none
  }

// Why a book can't be numbered. Each case holds the index of the first run that's at fault. If
// that run has several reasons, it gets the one that comes first here.
pub type Refusal =
  | no_pages(Size)
  | odd_plates(Size)
  | restarting_plates(Size)
  | too_large_for_roman(Size)
  | too_long(Size)
  | false_numeral(Size)

Refusal is Shown {
  fn text(self) -> Text {
    // A designer only sees the words, so they have to name the run that's at fault.
    claim self is :no_pages(run)
        | :odd_plates(run)
        | :restarting_plates(run)
        | :too_large_for_roman(run)
        | :too_long(run)
        | :false_numeral(run)
      and result.bytes.starts_with("the run at index ".bytes + signed_decimal(run) + " ".bytes)

    match self {
      :no_pages(run) => "the run at index {run} needs at least one page"
      :odd_plates(run) => "the run at index {run} needs an even number of pages for its plates"
      :restarting_plates(run) => "the run at index {run} has plates, which can't restart"
      :too_large_for_roman(run) =>
        "the run at index {run} needs a roman numeral above {roman.largest}"
      :too_long(run) => "the run at index {run} takes the book past {max_pages} pages"
      :false_numeral(run) =>
        "the run at index {run} has a prefix that makes a roman numeral that isn't canonical"
    }
  }
}

// Returns an entry for each physical page of the book, in order. The first is a recto, and so is
// each one at an even index.
pub fn assign(runs: [Run]) -> List<Folio> fails Refusal {
  claim never panics
  claim if succeeds { result.size <= 1_000_000 }
  claim succeeds == every index in 0..runs.size { can_number(runs, index) }
  claim if fails :no_pages(index) { is_first_at_fault(runs, index) and runs[index].pages < 1 }
  claim if fails :odd_plates(index) {
    is_first_at_fault(runs, index) and runs[index].pages >= 1 and has_odd_plates(runs[index])
  }

  claim if fails :restarting_plates(index) {
    is_first_at_fault(runs, index)
      and runs[index].pages >= 1
      and not has_odd_plates(runs[index])
      and restarts_plates(runs[index])
  }

  claim if fails :too_large_for_roman(index) {
    is_first_at_fault(runs, index) and is_well_formed(runs[index]) and lacks_numeral(runs, index)
  }

  claim if fails :too_long(index) {
    is_first_at_fault(runs, index)
      and is_well_formed(runs[index])
      and not lacks_numeral(runs, index)
      and page_count(runs[..index + 1]) > 1_000_000
  }

  claim if fails :false_numeral(index) {
    is_first_at_fault(runs, index)
      and is_well_formed(runs[index])
      and not lacks_numeral(runs, index)
      and page_count(runs[..index + 1]) <= 1_000_000
      and run_would_cite_false_numeral(runs, index)
      and not runs[index].prefix.is_empty()
  }

  claim if succeeds {
    result.size == page_count(runs) and has_every_page(result, runs)
  }

  claim if succeeds { is_in_order(result, runs) and counts_up(result, runs) }
  claim if succeeds { has_right_styles(result, runs) }
  claim if succeeds { has_right_kinds(result, runs) and plates_are_leaves(result) }
  claim if succeeds {
    has_right_prefixes(result, runs) and cites_no_false_numeral(result)
  }

  claim if succeeds { last_counted(result) == last_number(runs) }
  claim if succeeds {
    every at, folio in result { folio.number == number_at(runs, at) }
  }

  claim if succeeds {
    every at, folio in result { folio.kind == kind_at(runs, at) }
  }

  claim if succeeds {
    opens_on_rectos(result, runs) and needs_every_blank(result, runs)
  }

  var folios = List<Folio>(), counted = 0
  for index, run in runs {
    // The pages made so far never pass the limit, even in a book that's then refused.
    invariant folios.size <= max_pages
    invariant folios.size == page_count(runs[..index])
    invariant 0 <= counted <= folios.size
    invariant counted == last_number(runs[..index]) and counted == last_counted(folios)
    invariant if folios.last() is some(last) {
      last.run == index - 1
        and last.kind != :blank
        and if last.kind == :plate { folios.size % 2 == 0 }
    } else {
      index == 0
    }

    invariant every folio in folios { folio.run < index }
    invariant has_every_page(folios, runs[..index])

    // Skipping an empty run would silently lose its restart.
    if run.pages < 1 { fail :no_pages(index) }

    is_plates = run.kind == :plates
    if is_plates and run.pages % 2 == 1 { fail :odd_plates(index) }
    if is_plates and run.restarts { fail :restarting_plates(index) }

    // Plates end on a verso, so the page before a blank is never one of them.
    if (run.opens_on_recto or is_plates) and folios.size % 2 == 1 {
      counted += 1
      recto = folios[folios.size - 1]
      folios.push(Folio { ..recto, number: counted, kind: :blank })
    }

    if run.restarts { counted = 0 }
    if not is_plates and run.style == :roman and run.pages > roman.largest - counted {
      fail :too_large_for_roman(index)
    }

    // The blank is already counted, so a run answers for the one that it asked for.
    if run.pages > max_pages - folios.size { fail :too_long(index) }

    if not is_plates
        and run.style == :roman
        and prefix_makes_false_numeral(run.prefix, counted + 1, counted + run.pages) {
      fail :false_numeral(index)
    }

    prefix = if is_plates or run.prefix.is_empty() { none } else { some(Frozen.of(run.prefix)) }
    spec before = folios
    folios.reserve(run.pages)
    for page in 0..run.pages {
      invariant folios.size == before.size + page and folios[..before.size] == before
      invariant every done in 0..page {
        folio = folios[before.size + done]
        folio.run == index
          and folio.kind == page_kind(run.kind, done)
          and folio.prefix == prefix
          and (is_plates or (folio.style == run.style and folio.number == counted + done + 1))
      }

      folios.push(Folio {
        run: index,
        style: if is_plates { none } else { run.style },
        number: if is_plates { none } else { counted + page + 1 },
        prefix,
        kind: page_kind(run.kind, page),
      })
    }

    if not is_plates { counted += run.pages }
  }

  folios
}

// Returns whether a prefix would run into one of these pages' numerals, and make a false one such
// as "iiii" or "vx". A citation has to lead back to its page, and a false numeral must never lead
// to one.
fn prefix_makes_false_numeral(prefix: Str, first: Int, last: Int) -> Bool {
  require 1 <= first <= last <= roman.largest

  claim result
    == any number in first..=last { is_false_numeral(prefix.bytes + roman.numeral(number)) }

  if prefix.is_empty() or not prefix.bytes.all(byte => is_roman_letter(byte)) { return false }
  for number in first..=last {
    numeral = roman.format(number) else panic("a roman page's number always has a numeral")
    if roman.parse(prefix + numeral) is none { return true }
  }

  false
}

fn is_roman_letter(byte: u8) -> Bool { byte is 'i' | 'v' | 'x' | 'l' | 'c' | 'd' | 'm' }

// Returns the kind of a run's page, where its first page is 0.
table page_kind(run: RunKind, page: Int) -> PageKind {
  :ordinary     | _ => :printed
  :blind        | _ => :blind
  :blind_opener | 0 => :blind
  :blind_opener | _ => :printed
  :plates       | _ => :plate
}

// Returns what's printed on the page, such as "xii" or "A-2". That's empty for a blank verso, a
// blind page or a plate.
pub fn Folio.printed(self) -> Text {
  claim never panics
  claim result.is_empty() == (@kind != :printed)
  claim if @kind == :printed { reads_as(self, result.bytes) }

  if @kind != :printed { return "" }
  @citation() else panic("a printed page always has a citation")
}

// Returns what contents or an index call the page, such as "xii" or "A-2", whether or not it's
// printed there. A blank or a plate has no citation.
pub fn Folio.citation(self) -> Text? {
  claim never panics
  claim (result is none) == (@kind is :blank | :plate)
  claim if result is some(text) { reads_as(self, text.bytes) }

  if @kind is :blank | :plate { return none }
  number = @number else panic("only a plate has no number")
  written = match @style else panic("only a plate has no style") {
    :roman => roman.format(number) else panic("a roman folio's number always has a numeral")
    :arabic => "{number}"
  }

  if @prefix is some(prefix) { prefix.value + written } else { written }
}
