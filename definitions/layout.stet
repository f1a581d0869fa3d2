// Where a book's pages fall and how they're numbered, worked out from its runs alone.

part of folios

// How many physical pages a book of these runs has.
internal spec fn page_count(runs: [Run]) -> Int {
  last = runs.last() else return 0
  before = page_count(runs[..runs.size - 1])
  before + blanks_before(last, before) + last.pages
}

// The number of such a book's last counted page.
internal spec fn last_number(runs: [Run]) -> Int {
  last = runs.last() else return 0
  if last.restarts { return last.pages }
  earlier = runs[..runs.size - 1]
  before = last_number(earlier) + blanks_before(last, page_count(earlier))
  if last.kind == :plates { before } else { before + last.pages }
}

// The number at this position of such a book, or none for a plate.
internal spec fn number_at(runs: [Run], at: Int) -> Int? {
  last = runs.last() else return none
  earlier = runs[..runs.size - 1]
  before = page_count(earlier)
  if at < before { return number_at(earlier, at) }
  if at < before + blanks_before(last, before) { return last_number(earlier) + 1 }
  if last.kind == :plates { none } else { last_number(runs) - (page_count(runs) - 1 - at) }
}

// What kind of page is at this position of such a book.
internal spec fn kind_at(runs: [Run], at: Int) -> PageKind? {
  last = runs.last() else return none
  earlier = runs[..runs.size - 1]
  before = page_count(earlier)
  opening = before + blanks_before(last, before)
  if at < before { return kind_at(earlier, at) }
  if at < opening { return :blank }
  if last.kind == :plates { return :plate }
  if last.kind == :blind or (last.kind == :blind_opener and at == opening) {
    :blind
  } else {
    :printed
  }
}

spec fn blanks_before(run: Run, pages_before: Int) -> Int {
  if needs_recto(run) { pages_before % 2 } else { 0 }
}

internal spec fn needs_recto(run: Run) -> Bool { run.opens_on_recto or run.kind == :plates }
