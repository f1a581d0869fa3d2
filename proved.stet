// The harms that a reader must never meet, in the order of README.md's "What's proved". The rest of
// that list is claimed on the package's own functions, and the numerals are in roman.stet.
//
// Each `pub` proof is about what the package's calls return, and the others are its lemmas. Some
// statements also use terms from definitions/, such as `needs_recto`, so read those with them. This
// file is only here for its proofs, and the package's users can't import it.

must be proved

import bytes
import json
import ./folios { Folio, Run }
import ./roman

// ## Pages

// A plate can't be taken for a numbered page, whichever way it's asked.
pub proof fn plate_has_no_number(folio: Folio) {
  require folio.kind == :plate

  claim folio.number is none and folio.style is none and folio.prefix is none
  claim folio.citation() is none and folio.printed().is_empty()
}

// Unless a later run restarts, no number comes twice, so a cross-reference can't mean two pages.
pub proof fn no_number_repeats(runs: [Run], first: Int, second: Int) {
  claim if folios.assign(runs) returns book
      and 0 <= first < second < book.size
      and book[first].number is some(earlier)
      and book[second].number is some(later) {
    earlier < later or any index in book[first].run + 1..=book[second].run { runs[index].restarts }
  }

  count_never_falls(runs, first, second - 1)
}

// The count is never below an earlier page's number, unless a run has restarted since.
proof fn count_never_falls(runs: [Run], first: Int, last: Int) {
  decreases max(last - first, 0)
  claim if folios.assign(runs) returns book
      and 0 <= first <= last < book.size
      and book[first].number is some(earlier) {
    book[first].run <= book[last].run
      and (earlier <= folios.last_counted(book[..last + 1])
        or any index in book[first].run + 1..=book[last].run { runs[index].restarts })
  }

  if first < last { count_never_falls(runs, first, last - 1) }
}

// A book never begins or ends with a blank, and never has two in a row.
pub proof fn no_paper_is_wasted(runs: [Run]) {
  claim if folios.assign(runs) returns book {
    every at, folio in book {
      if folio.kind == :blank { 0 < at < book.size - 1 and book[at + 1].kind != :blank }
    }
  }
}

// If every restart opens on a recto, a reader finds odd numbers on rectos and even ones on versos.
pub proof fn odd_numbers_are_on_rectos(runs: [Run], at: Int) {
  require every run in runs {
    if run.restarts { run.opens_on_recto }
  }

  claim if folios.assign(runs) returns book
      and 0 <= at < book.size
      and book[at].number is some(number) {
    (number % 2 == 1) == (at % 2 == 0)
  }

  if at >= 0 { leaves_end_on_even_numbers(runs, at - at % 2) }
}

// A leaf is two plates or two counted pages, so the count is even after each one.
proof fn leaves_end_on_even_numbers(runs: [Run], end: Int) {
  require end % 2 == 0
  require every run in runs {
    if run.restarts { run.opens_on_recto }
  }

  decreases max(end, 0)
  claim if folios.assign(runs) returns book and 0 <= end <= book.size {
    folios.last_counted(book[..end]) % 2 == 0
  }

  if end > 0 { leaves_end_on_even_numbers(runs, end - 2) }
}

// A reader who takes off any prefix, and parses the rest of a printed folio, gets the number of
// that page.
pub proof fn printed_folio_reads_back(folio: Folio) {
  require folio.kind == :printed

  claim folio.printed().strip_prefix(if folio.prefix is some(prefix) { prefix.value } else { "" })
      is some(rest)
    and folio.number == if folio.style == :roman { roman.parse(rest) } else { rest.to_int() }
}

// ## Citations and references

// An index entry is never lost. A page's citation leads back to it, or lists it among others.
pub proof fn citation_leads_back(book: [Folio], at: Size, citation: Str) {
  require at < book.size

  claim if book[at].citation() is some(text) and text == citation {
    match folios.follow(book, citation) {
      :page(found) => found == at
      :ambiguous(found) => found.has(at)
      :not_a_folio | :blank | :no_such_page => false
    }
  }
}

// A reader is never sent to a blank, a plate or a page with another citation.
pub proof fn reference_never_misleads(book: [Folio], reference: Str, at: Size) {
  claim if (folios.follow(book, reference) is :page(found) and found == at)
      or (folios.follow(book, reference) is :ambiguous(listed) and listed.has(at)) {
    at < book.size
      and book[at].kind is :printed | :blind
      and book[at].citation() is some(citation)
      and citation == reference
  }
}

// Roman letters that aren't a canonical numeral, such as "iiii" or "vx", never send a reader to a
// page, whatever prefixes the book has.
pub proof fn false_numeral_leads_nowhere(runs: [Run], reference: Str) {
  require folios.has_only_roman_letters(reference.bytes) and roman.parse(reference) is none

  claim if folios.assign(runs) returns book {
    folios.follow(book, reference) is :not_a_folio | :blank | :no_such_page
  }

  // An arabic page's citation ends in a digit, so only a roman page could have this one.
  prove every folio: Folio {
    if folios.is_cited_as(folio, reference.bytes) { folio.style == :roman }
  }

  prove folios.is_false_numeral(reference.bytes)
  prove if folios.assign(runs) returns book and folios.follow(book, reference) is :page(found) {
    found < book.size and folios.is_cited_as(book[found], reference.bytes)
  }

  prove if folios.assign(runs) returns book
      and folios.follow(book, reference) is :ambiguous(found) {
    found[0] < book.size and folios.is_cited_as(book[found[0]], reference.bytes)
  }
}

// A designer who gives no prefix never meets one, in a refusal, on a page or in a reference.
pub proof fn book_without_prefixes_has_none(runs: [Run], reference: Str) {
  require every run in runs { run.prefix.is_empty() }

  claim not (folios.assign(runs) fails :false_numeral(_))
  claim if folios.assign(runs) returns book {
    (every folio in book { folio.prefix is none })
      and (folios.follow(book, reference) is :not_a_folio)
        == not folios.spells_folio(reference.bytes)
  }
}

// ## Changing a book

// Giving runs prefixes leaves every number and kind where it was, and so on the same side.
pub proof fn prefixes_change_no_page(runs: [Run], prefixed: [Run]) {
  require differ_only_in_printing(runs, prefixed) and have_same_kinds(runs, prefixed)

  claim if folios.assign(runs) returns book and folios.assign(prefixed) returns other {
    other.size == book.size and every at, folio in book {
      other[at].number == folio.number and other[at].kind == folio.kind
    }
  }

  printing_is_not_counted(runs, prefixed)
}

// Making pages blind leaves every number where it was, and so on the same side.
pub proof fn blind_pages_change_no_number(runs: [Run], blinded: [Run]) {
  require differ_only_in_printing(runs, blinded)

  claim if folios.assign(runs) returns book and folios.assign(blinded) returns other {
    other.size == book.size and every at, folio in book { other[at].number == folio.number }
  }

  printing_is_not_counted(runs, blinded)
}

// The runs are the same, apart from their prefixes and which of their pages are blind.
spec fn differ_only_in_printing(runs: [Run], others: [Run]) -> Bool {
  runs.size == others.size and every index, run in runs {
    others[index] == Run { ..run, kind: others[index].kind, prefix: others[index].prefix }
      and (others[index].kind == :plates) == (run.kind == :plates)
  }
}

spec fn have_same_kinds(runs: [Run], others: [Run]) -> Bool {
  runs.size == others.size and every index, run in runs { others[index].kind == run.kind }
}

// This and the two lemmas like it below compare the books one run at a time.
proof fn printing_is_not_counted(runs: [Run], others: [Run]) {
  require differ_only_in_printing(runs, others)

  claim folios.page_count(runs) == folios.page_count(others)
  claim folios.last_number(runs) == folios.last_number(others)
  claim every at in 0..folios.page_count(runs) {
    folios.number_at(runs, at) == folios.number_at(others, at)
  }

  claim if have_same_kinds(runs, others) {
    every at in 0..folios.page_count(runs) {
      folios.kind_at(runs, at) == folios.kind_at(others, at)
    }
  }

  if runs.size > 0 {
    printing_is_not_counted(runs[..runs.size - 1], others[..runs.size - 1])
  }
}

// Plates that go in after a verso move the later pages by whole leaves, and change no number. The
// verso is the last page of the runs before them, or a blank that the book already had there.
pub proof fn plates_change_no_number(runs: [Run], index: Size, plates: Run, bound_in: [Run]) {
  require index <= runs.size and plates.kind == :plates
  require bound_in == runs[..index] + [plates] + runs[index..]

  claim if folios.assign(runs) returns book
      and folios.assign(bound_in) returns other
      and folios.assign(runs[..index]) returns front
      and (front.size % 2 == 0 or (runs.get(index) is some(next) and folios.needs_recto(next))) {
    place = front.size + front.size % 2
    plates.pages % 2 == 0 and other.size == book.size + plates.pages and every at, folio in book {
      other[if at < place { at } else { at + plates.pages }].number == folio.number
    }
  }

  plates_are_not_counted(runs[..index], plates, runs[index..])
}

proof fn plates_are_not_counted(front: [Run], plates: Run, back: [Run]) {
  decreases back.size

  spec runs = front + back
  spec bound_in = front + [plates] + back
  spec before = folios.page_count(front)
  spec place = before + before % 2

  claim if plates.kind == :plates
      and plates.pages > 0
      and plates.pages % 2 == 0
      and not plates.restarts
      and before >= 0
      and (every run in back { run.pages >= 1 })
      and (before % 2 == 0 or (back.first() is some(next) and folios.needs_recto(next))) {
    folios.page_count(runs) >= place
      and folios.page_count(bound_in) == folios.page_count(runs) + plates.pages
      and folios.last_number(bound_in) == folios.last_number(runs)
      and every at in 0..folios.page_count(runs) {
        folios.number_at(bound_in, if at < place { at } else { at + plates.pages })
          == folios.number_at(runs, at)
      }
  }

  if back.size > 0 { plates_are_not_counted(front, plates, back[..back.size - 1]) }
}

// To put plates inside a chapter, a designer splits its run in two. That changes no number either.
pub proof fn splitting_a_run_changes_no_number(
  runs: [Run],
  index: Size,
  head: Run,
  tail: Run,
  split: [Run],
) {
  require index < runs.size and is_split(runs[index], head, tail)
  require split == runs[..index] + [head, tail] + runs[index + 1..]

  claim if folios.assign(runs) returns book and folios.assign(split) returns other {
    other.size == book.size and every at, folio in book { other[at].number == folio.number }
  }

  split_is_not_counted(runs[..index], runs[index], head, tail, runs[index + 1..])
}

// The head is the start of a run of counted pages, and the tail is the rest, which asks for
// nothing.
spec fn is_split(run: Run, head: Run, tail: Run) -> Bool {
  run.kind != :plates
    and head == Run { ..run, pages: head.pages }
    and head.pages >= 1
    and tail.pages >= 1
    and head.pages + tail.pages == run.pages
    and tail.kind != :plates
    and not tail.restarts
    and not tail.opens_on_recto
}

proof fn split_is_not_counted(front: [Run], run: Run, head: Run, tail: Run, back: [Run]) {
  require is_split(run, head, tail)

  decreases back.size

  spec runs = front + [run] + back
  spec split = front + [head, tail] + back

  claim folios.page_count(split) == folios.page_count(runs)
  claim folios.last_number(split) == folios.last_number(runs)
  claim every at in 0..folios.page_count(runs) {
    folios.number_at(split, at) == folios.number_at(runs, at)
  }

  if back.size > 0 {
    split_is_not_counted(front, run, head, tail, back[..back.size - 1])
  }
}

// ## Saving

// A designer's saved work is never lost or changed. Any runs, and any entries, load back equal in
// either format.
pub proof fn saved_runs_load_back(runs: List<Run>) {
  claim json.try_decode<List<Run>>(json.encode(runs)) == runs
  claim bytes.try_decode<List<Run>>(bytes.encode(runs)) == runs
}

pub proof fn saved_book_loads_back(book: List<Folio>) {
  claim json.try_decode<List<Folio>>(json.encode(book)) == book
  claim bytes.try_decode<List<Folio>>(bytes.encode(book)) == book
}

// ## Refusing a book

// A refusal never sends a designer to the wrong run. The book is fine up to the run that it names.
pub proof fn runs_before_a_refusal_are_accepted(runs: [Run]) {
  claim if folios.assign(runs) fails :no_pages(index)
      | :odd_plates(index)
      | :restarting_plates(index)
      | :too_large_for_roman(index)
      | :too_long(index)
      | :false_numeral(index) {
    index < runs.size and folios.assign(runs[..index]) succeeds
  }
}

// No book is refused needlessly for its length. The run that's named has more pages than there's
// room for after the runs before it, or it just fills that room and needs a blank as well.
pub proof fn refused_long_run_does_not_fit(runs: [Run]) {
  claim if folios.assign(runs) fails :too_long(index) {
    folios.assign(runs[..index]) returns book
      and (book.size + runs[index].pages > 1_000_000
        or (book.size + runs[index].pages == 1_000_000
          and (runs[index].opens_on_recto or runs[index].kind == :plates)
          and book.size % 2 == 1))
  }
}

// No roman run is refused needlessly. In arabic, its last page would be numbered above 3999,
// unless it would lie past the end of the longest book.
pub proof fn refused_roman_run_is_too_large(runs: [Run], in_arabic: [Run]) {
  claim if folios.assign(runs) fails :too_large_for_roman(index)
      and in_arabic == runs[..index] + [Run { ..runs[index], style: :arabic }] {
    (folios.assign(in_arabic) returns book and book.last()?.number is some(last) and last > 3999)
      or (folios.assign(in_arabic) fails :too_long(at_fault) and at_fault == index)
  }
}

// A prefix such as "A-" or "S" is never at fault, and nor is any prefix of an arabic run.
pub proof fn only_roman_letters_are_refused(runs: [Run]) {
  claim if folios.assign(runs) fails :false_numeral(index) {
    runs[index].style == :roman
      and not runs[index].prefix.is_empty()
      and folios.has_only_roman_letters(runs[index].prefix.bytes)
  }
}
