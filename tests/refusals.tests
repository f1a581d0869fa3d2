// Tries each reason for refusing a book, and the books that come just short of it.
import folios { Folio, Run, RunKind, Style, assign, max_pages }
import tasks
import ./books { appendix, arabic, chapter, plate, plates, printed, roman_appendix }

// What a designer is told about a book. It has just the memory that the longest book needs.
fn verdict(runs: [Run]) -> Text {
  tasks.isolated(limits: tasks.Limits { memory: 64 << 20 }, () => {
    book = assign(runs) catch refusal { return "{refusal}" }
    "{book.size} pages"
  })
}

// ## Runs that are wrong by themselves

test "a run without pages is refused" {
  empty = Run { pages: each(0, -1, Int.min_value()), style: each(Style.all), restarts: true }
  expect assign([Run { pages: 2, style: :roman }, empty, empty]) fails :no_pages(1)
}

test "a run without pages is refused even if it asks for nothing else" {
  expect assign([Run { pages: 0, style: each(Style.all) }, chapter(1)]) fails :no_pages(0)
}

test "plates are refused if they have no pages, then if they're odd, then if they restart" {
  restarts = each(false, true)
  expect verdict([arabic(2), Run { ..plates(each(-1, 0)), restarts }])
    == "the run at index 1 needs at least one page"
  expect verdict([arabic(2), Run { ..plates(3), restarts }])
    == "the run at index 1 needs an even number of pages for its plates"
  expect verdict([arabic(2), Run { ..plates(2), restarts: true }])
    == "the run at index 1 has plates, which can't restart"
}

// ## The roman limit

test "roman folios go up to 3999, and no further" {
  expect printed([Run { pages: 3999, style: :roman }]).last() == "mmmcmxcix"
  expect assign([
    Run { pages: each(4000, Int.max_value()), style: :roman },
  ]) fails :too_large_for_roman(0)
}

test "the roman limit is on a page's number, and not on its place in the book" {
  body = Run { pages: 3999, style: :arabic }
  expect assign([body, Run { pages: 1, style: :roman }]) fails :too_large_for_roman(1)
  expect printed([body, Run { pages: 1, style: :roman, restarts: true }]).last() == "i"
  expect printed([body, Run { pages: 1, style: :arabic }]).last() == "4000"
}

test "a roman run is refused if the count is already past the limit" {
  expect assign([
    Run { pages: 3997, style: :roman },
    Run { pages: 3, style: :arabic },
    Run { pages: 3997, style: :roman },
  ]) fails :too_large_for_roman(2)
}

test "a blank needs no numeral, so it may follow the last roman page" {
  folios = assign([Run { pages: 3999, style: :roman }, chapter(1)])
  expect folios[3998..].map(folio => folio.printed()) == ["mmmcmxcix", "", "4001"]
  expect folios[3999].citation() is none
}

test "a blank counts toward the roman limit of the pages after it" {
  last = Run { pages: 2, style: :roman }
  expect printed([chapter(3997), last]).last() == "mmmcmxcix"
  expect assign([chapter(3997), Run { ..last, opens_on_recto: true }]) fails :too_large_for_roman(1)
}

test "blind pages keep to the roman limit" {
  last = Run { pages: 1, style: :roman, kind: each(RunKind.blind, RunKind.blind_opener) }
  expect assign([arabic(3998), last]).last()?.number == 3999
  expect assign([arabic(3999), last]) fails :too_large_for_roman(1)
}

test "plates need no numeral, but a blind page after them does" {
  front = Run { pages: 3998, style: :roman }
  inset = Run { ..plates(4000), style: :roman }
  pages = printed([front, inset, Run { pages: 1, style: :roman }])
  expect pages.size == 7999
  expect pages.last() == "mmmcmxcix"
  expect verdict([front, inset, Run { pages: 2, style: :roman, kind: :blind }])
    == "the run at index 2 needs a roman numeral above 3999"
}

test "a prefix doesn't move the roman limit" {
  run = Run { pages: 3999, style: :roman, prefix: "A-" }
  expect printed([run]).last() == "A-mmmcmxcix"
  expect verdict([Run { ..run, pages: 4000 }])
    == "the run at index 0 needs a roman numeral above 3999"
}

// ## The limit on length

test "a book may have a million pages, counting its blanks, and no more" {
  front = Run { pages: 3, style: :roman }
  book = assign([front, Run { ..chapter(999_996), restarts: true }])
  expect book.size == 1_000_000
  expect book.size == max_pages
  expect book.last()?.printed() == "999996"
  expect assign([front, Run { ..chapter(999_997), restarts: true }]) fails :too_long(1)
}

test "if a blank tips the book over, the fault is with the run that asked for the recto" {
  expect assign([arabic(999_999), arabic(1)]).last()?.printed() == "1000000"
  expect assign([arabic(999_999), chapter(1)]) fails :too_long(1)
}

test "plates, and the blank that they need, count toward the million pages" {
  book = assign([arabic(999_997), plates(2)])
  expect book.size == 1_000_000
  expect book[999_997..]
    == [Folio { run: 0, style: :arabic, number: 999_998, kind: :blank }, plate(1), plate(1)]
  expect verdict([arabic(999_999), plates(2)])
    == "the run at index 1 takes the book past 1000000 pages"
}

test "the limit on length is on the whole book, however often it restarts" {
  volume = Run { ..arabic(400_000), restarts: true }
  expect assign([volume, volume, volume]) fails :too_long(2)
}

// ## Memory

test "a mistyped page count is refused, and doesn't stop the program" {
  body = Run { ..chapter(each(9_780_306_406_157, Int.max_value())), restarts: true }
  runs = [Run { pages: 12, style: :roman }, body]
  expect verdict(runs) == "the run at index 1 takes the book past 1000000 pages"
  expect assign(runs) fails :too_long(1)
}

test "no count takes more memory than the longest book" (runs: [Run; 3]) {
  for first in 0..runs.size { expect not verdict(runs[first..]).is_empty() }
}

test "a huge count is refused in the memory that numbers the longest book" {
  expect verdict([arabic(1_000_000)]) == "1000000 pages"
  huge = Run {
    ..arabic(each(1_000_001, 3_000_000, Int.max_value())),
    opens_on_recto: each(false, true),
  }

  expect verdict([arabic(each(1, 999_999, 1_000_000)), huge])
    == "the run at index 1 takes the book past 1000000 pages"
}

test "a long prefix takes no more memory for having many pages" {
  expect verdict([appendix("A".repeat(100_000), 1_000_000)]) == "1000000 pages"
}

// ## False numerals

test "a book is refused if a prefix would give a page a false numeral" {
  kind = each(RunKind.ordinary, RunKind.blind, RunKind.blind_opener)
  expect assign([Run { ..roman_appendix("i", 3), kind }]) fails :false_numeral(0)
  expect assign([
    arabic(9),
    Run { pages: 1, style: :roman, prefix: "v", kind },
  ]) fails :false_numeral(1)

  // Only the last page would have one, which is "xxxx".
  expect assign([roman_appendix("x", 30)]) fails :false_numeral(0)

  // Only the first page would, since xcix makes "xxcix" but c makes "xc".
  expect assign([arabic(98), Run { pages: 2, style: :roman, prefix: "x" }]) fails :false_numeral(1)
}

test "a prefix of roman letters is accepted if it makes no false numeral" {
  expect printed([roman_appendix("i", 2)]) == ["ii", "iii"]
  expect printed([roman_appendix("x", 29)]).last() == "xxxix"
  expect printed([roman_appendix("i-", 3)]).last() == "i-iii"
  expect printed([roman_appendix("I", 3)]).last() == "Iiii"
  expect printed([appendix("iiii", 1)]) == ["iiii1"]
  expect assign([Run { ..plates(4), style: :roman, prefix: "i" }]).size == 4
}

test "a blank can move a run on to a false numeral" {
  last = Run { pages: 2, style: :roman, prefix: "x" }
  expect printed([arabic(27), last])[27..] == ["xxxviii", "xxxix"]
  expect assign([arabic(27), Run { ..last, opens_on_recto: true }]) fails :false_numeral(1)
}

// ## Which run and which reason are named

test "the first run at fault is named, whatever its reason" {
  expect assign([arabic(1_000_001), arabic(0)]) fails :too_long(0)
  expect assign([arabic(0), arabic(1_000_001)]) fails :no_pages(0)
}

test "a run's lack of pages, or of a numeral, comes before the book's length" {
  expect assign([arabic(1_000_000), chapter(0)]) fails :no_pages(1)

  index = Run { pages: 4000, style: :roman, restarts: true }
  expect assign([arabic(999_999), index]) fails :too_large_for_roman(1)
  expect assign([arabic(999_999), Run { ..index, pages: 3999 }]) fails :too_long(1)
}

test "a huge count of plates is refused for its length only if nothing else is wrong" {
  huge = plates(Int.max_value() - 1)
  expect assign([arabic(1), plates(Int.max_value())]) fails :odd_plates(1)
  expect assign([arabic(1), Run { ..huge, restarts: true }]) fails :restarting_plates(1)
  expect assign([arabic(1), Run { ..huge, style: each(Style.all) }]) fails :too_long(1)
}

test "a false numeral is the last of a run's reasons" {
  expect assign([roman_appendix("i", 0)]) fails :no_pages(0)
  expect assign([roman_appendix("i", each(4000, Int.max_value()))]) fails :too_large_for_roman(0)
  expect assign([arabic(999_998), roman_appendix("i", 3)]) fails :too_long(1)
  expect assign([roman_appendix("i", 3), arabic(1_000_000)]) fails :false_numeral(0)
}

// ## A refusal's words

type FewRuns = Int where 0 <= it <= 200

test "a refusal's words name the run at fault and its reason, wherever it is" (index: FewRuns) {
  before = List.filled(index, arabic(1))
  expect verdict(before + [arabic(0), arabic(0)])
    == "the run at index {index} needs at least one page"
  expect verdict(before + [plates(1), arabic(0)])
    == "the run at index {index} needs an even number of pages for its plates"
  expect verdict(before + [Run { ..plates(2), restarts: true }, arabic(0)])
    == "the run at index {index} has plates, which can't restart"
  expect verdict(before + [Run { pages: 4000, style: :roman }, arabic(0)])
    == "the run at index {index} needs a roman numeral above 3999"
  expect verdict(before + [arabic(1_000_001), arabic(0)])
    == "the run at index {index} takes the book past 1000000 pages"
  expect verdict(before + [roman_appendix("i", 3), arabic(0)])
    == "the run at index {index} has a prefix that makes a roman numeral that isn't canonical"
}

test "a designer is told of the roman run at fault, and not of an earlier one" {
  expect verdict([Run { pages: 2, style: :roman }, arabic(3), Run { pages: 3997, style: :roman }])
    == "the run at index 2 needs a roman numeral above 3999"
}
