import system { FakeLog, FakeStdout }
import folios/roman

test "the demo numbers its book and follows its cross-references" {
  var stdout = FakeStdout.new()
  code = with Console = edit stdout, Log = FakeLog.new() { main() }
  expect code == 0
  expect stdout.out.utf8_lossy().lines() == [
    "Title pages  i ii iii (blank)",
    "Preface      v vi vii (blank)",
    "Chapter One  1 2 3 4 5 (blank)",
    "Chapter Two  7 8 9",
    "Appendix     10 11",
    "",
    "see page vi: physical page 6, in Preface",
    "see page 7: physical page 15, in Chapter Two",
    "see page iv: that page is blank, so the reference is probably stale",
    "see page xii: the book has no such page",
    "see page iiii: that isn't a folio",
  ]
}

test "a roman reference leads to its page of the front matter, and never into the body" {
  book = folios.assign(sections.map(section => section.run))

  // The front matter is eight pages, counting its blanks. The body has a 9, a 10 and an 11.
  for number in 1..=3999 {
    reference = roman.format(number) else panic("every number up to 3999 has a numeral")
    expect follow(reference, book) == match number {
      1..=3 => "physical page {number}, in Title pages"
      5..=7 => "physical page {number}, in Preface"
      4 | 8 => "that page is blank, so the reference is probably stale"
      else => "the book has no such page"
    }
  }
}

test "an ambiguous reference is shown with each of its pages" {
  book = folios.assign(List.filled(2, Run { pages: 2, style: :roman, restarts: true }))
  expect follow("ii", book) == "physical page 2, in Title pages, or physical page 4, in Preface"
}
