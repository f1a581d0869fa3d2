// Runs the longest books, and the largest count, through a built program, as a user's would be.
import bytes { Bytes }
import folios { Destination, Folio, Run }
import json { Json }

data Job is Json, Bytes { runs: List<Run>, book: List<Folio> }

fn check(runs: [Run], expected: Str) {
  found = ending(runs)
  if found != expected { panic("expected \"{expected}\", but got \"{found}\"") }
}

fn ending(runs: [Run]) -> Text {
  book = folios.assign(runs) catch refusal { return "{refusal}" }
  "{book.size} pages, ending on {book[book.size - 1].printed()}"
}

fn check_reference(book: [Folio], reference: Str, expected: Destination) {
  if folios.follow(book, reference) != expected {
    panic("\"{reference.first_bytes(30)}\" led to the wrong place")
  }
}

fn check_saving(runs: [Run]) {
  job = Job { runs, book: folios.assign(runs) }
  if json.decode<Job>(json.encode(job)) != job { panic("a job changed when it was saved as JSON") }
  if bytes.try_decode<Job>(bytes.encode(job)) != job {
    panic("a job changed when it was saved as bytes")
  }
}

fn main() {
  page = Run { pages: 1, style: :arabic }
  huge = Run { pages: Int.max_value(), style: :arabic }

  check([Run { ..page, pages: folios.max_pages }], "1000000 pages, ending on 1000000")
  check([huge], "the run at index 0 takes the book past 1000000 pages")

  // The most runs that a book can have.
  pages = List.filled(folios.max_pages, page)
  check(pages, "1000000 pages, ending on 1000000")
  check(pages + [huge], "the run at index 1000000 takes the book past 1000000 pages")

  // The most blanks that a book can have.
  leaves = List.filled(folios.max_pages / 2, Run { ..page, opens_on_recto: true })
  check(leaves + [page], "1000000 pages, ending on 1000000")
  check(leaves + [leaves[0]], "the run at index 500000 takes the book past 1000000 pages")

  // The most plates that can come between two counted pages.
  plates = Run { pages: folios.max_pages - 4, style: :roman, kind: :plates }
  check([page, plates, page, page], "1000000 pages, ending on 4")
  check_reference(folios.assign([page, plates, page, page]), "3", :page(999_998))

  // The last page of the longest book, its last blank, and a reference of ten million digits.
  book = folios.assign(leaves + [page])
  check_reference(book, "1000000", :page(999_999))
  check_reference(book, "999998", :blank)
  check_reference(book, "9".repeat(10_000_000), :no_such_page)

  // The most pages that a reference can mean.
  ones = folios.assign(List.filled(folios.max_pages, Run { ..page, restarts: true, kind: :blind }))
  check_reference(ones, "1", :ambiguous(List.filled_by(folios.max_pages, at => at)))

  // A prefix of a million bytes on each of a million pages, in two runs that each hold a copy.
  prefix = "A".repeat(1_000_000)
  half = Run { ..page, pages: folios.max_pages / 2, prefix }
  lettered = folios.assign([half, half])
  check_reference(lettered, prefix + "1000000", :page(999_999))
  check_reference(lettered, prefix + "9".repeat(10_000_000), :no_such_page)
  check_reference(lettered, prefix + "-1", :not_a_folio)

  // The most prefixes that a book can have.
  appendices =
    List.filled_by(folios.max_pages, at => Run { ..page, restarts: true, prefix: "{at}-" })
  check(appendices, "1000000 pages, ending on 999999-1")
  check_reference(folios.assign(appendices), "999999-1", :page(999_999))

  // The most runs, entries and prefixes that a book can save.
  check_saving(appendices)

  // A prefix of a million bytes that all have to be escaped, which is saved and shown whole.
  quotes = Run { ..page, prefix: `"`.repeat(1_000_000) }
  check_saving([quotes])
  if "{quotes} {folios.assign([quotes])}".count(`\"`) != 2_000_000 {
    panic("a long prefix wasn't shown whole")
  }

  // The most numerals that have to be tried with a prefix. Only "mmmm" is a false one.
  thousands = List.filled(333, Run { pages: 2999, style: :roman, restarts: true, prefix: "m" })
  check(thousands, "998667 pages, ending on mmmcmxcix")
  check(
    thousands + [Run { pages: 1, style: :roman, prefix: "m" }],
    "the run at index 333 has a prefix that makes a roman numeral that isn't canonical",
  )
}
