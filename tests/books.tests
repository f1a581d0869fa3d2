// The runs and books that the other tests share.
import folios { Folio, Run }

// ## Runs

pub fn arabic(pages: Int) -> Run { Run { pages, style: :arabic } }

pub fn chapter(pages: Int) -> Run { Run { pages, style: :arabic, opens_on_recto: true } }

pub fn plates(pages: Int) -> Run { Run { pages, style: :arabic, kind: :plates } }

pub fn appendix(prefix: Str, pages: Int) -> Run { Run { ..chapter(pages), prefix, restarts: true } }

pub fn roman_appendix(prefix: Str, pages: Int) -> Run {
  Run { ..appendix(prefix, pages), style: :roman }
}

// ## Books

// Title pages, a preface, and a chapter with plates inside it. It has every kind of page.
pub const real_book: List<Run> = [
  Run { pages: 4, style: :roman, kind: :blind },
  Run { pages: 3, style: :roman, kind: :blind_opener, opens_on_recto: true },
  Run { pages: 3, style: :arabic, kind: :blind_opener, restarts: true, opens_on_recto: true },
  plates(4),
  arabic(2),
]

// A body and two appendices, which are each numbered by themselves.
pub const manual: List<Run> = [
  arabic(3),
  appendix("A-", 3),
  Run { ..appendix("B-", 2), kind: :blind_opener },
]

// One count, which carries on through a change of style and then the end of a prefix.
pub const supplement: List<Run> = [
  Run { pages: 2, style: :roman, prefix: "S" },
  Run { ..arabic(2), prefix: "S" },
  arabic(1),
]

// An appendix with plates inside it, which ask for a prefix of their own.
pub const illustrated_appendix: List<Run> = [
  Run { ..arabic(2), prefix: "A-" },
  Run { ..plates(2), prefix: "P-" },
  Run { ..arabic(2), prefix: "A-" },
]

// Two sections whose pages have the same citations.
pub const two_sections = List.filled(2, Run { ..arabic(2), prefix: "§ ", restarts: true })

// ## What they make

pub fn plate(run: Size) -> Folio { Folio { run, style: none, number: none, kind: :plate } }

pub fn printed(runs: [Run]) -> List<Text> { folios.assign(runs).map(folio => folio.printed()) }
