// The harms that a reader must never meet, stated through the calls that the package offers. This
// file is only here for its proofs, and the package's users can't import it.

must be proved

import ./folios { Folio, Run }
import ./roman

// A reader who parses a printed folio gets the number of that page.
pub proof fn printed_folio_reads_back(folio: Folio) {
  require not folio.is_blank

  claim if folio.style == :roman { roman.parse(folio.printed()) == folio.number }
  claim if folio.style == :arabic { folio.printed().to_int() == folio.number }
}

// Unless a later run restarts, no number comes twice, so a cross-reference can't mean two pages.
pub proof fn no_number_repeats(runs: [Run], first: Int, second: Int) {
  claim if folios.assign(runs) returns book and 0 <= first < second < book.size {
    book[first].number < book[second].number
      or any index in book[first].run + 1..=book[second].run { runs[index].restarts }
  }
}

// A book never begins or ends with a blank, and never has two in a row.
pub proof fn no_paper_is_wasted(runs: [Run]) {
  claim if folios.assign(runs) returns book {
    every at, folio in book {
      if folio.is_blank { 0 < at < book.size - 1 and not book[at + 1].is_blank }
    }
  }
}

// A refusal never sends a designer to the wrong run. The book is fine up to the run that it names.
pub proof fn runs_before_a_refusal_are_accepted(runs: [Run]) {
  claim if folios.assign(runs) fails :no_pages(index) | :too_large_for_roman(index) {
    index < runs.size and folios.assign(runs[..index]) succeeds
  }
}

// No roman run is refused needlessly. In arabic, its last page would be numbered above 3999.
pub proof fn refused_roman_run_is_too_large(runs: [Run], in_arabic: [Run]) {
  claim if folios.assign(runs) fails :too_large_for_roman(index)
      and in_arabic == runs[..index] + [Run { ..runs[index], style: :arabic }] {
    folios.assign(in_arabic) returns book and book.last() is some(last) and last.number > 3999
  }
}

// If every restart opens on a recto, a reader finds odd numbers on rectos and even ones on versos.
pub proof fn odd_numbers_are_on_rectos(runs: [Run], at: Int) {
  require every run in runs {
    if run.restarts { run.opens_on_recto }
  }

  claim if folios.assign(runs) returns book and 0 <= at < book.size {
    (book[at].number % 2 == 1) == (at % 2 == 0)
  }
}
