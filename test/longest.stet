// Runs the longest books, and the largest count, through a built program, as a user's would be.
import folios { Run }

fn check(runs: [Run], expected: Str) {
  found = ending(runs)
  if found != expected { panic("expected \"{expected}\", but got \"{found}\"") }
}

fn ending(runs: [Run]) -> Text {
  book = folios.assign(runs) catch refusal { return "{refusal}" }
  "{book.size} pages, ending on {book[book.size - 1].printed()}"
}

fn main() {
  page = Run { pages: 1, style: :arabic }
  huge = Run { pages: Int.max_value(), style: :arabic }

  check([Run { ..page, pages: folios.max_pages }], "1000000 pages, ending on 1000000")
  check([huge], "the run at index 0 takes the book past 1000000 pages")

  // The most runs that a book can have.
  pages = List.filled(folios.max_pages, page)
  check(pages, "1000000 pages, ending on 1000000")
  check(pages + [huge], "the run at index 1000000 takes the book past 1000000 pages")

  // The most blanks that a book can have.
  leaves = List.filled(folios.max_pages / 2, Run { ..page, opens_on_recto: true })
  check(leaves + [page], "1000000 pages, ending on 1000000")
  check(leaves + [leaves[0]], "the run at index 500000 takes the book past 1000000 pages")
}
