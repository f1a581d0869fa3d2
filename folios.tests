fn printed(runs: [Run]) -> List<Text> { assign(runs).map(folio => folio.printed()) }

test "roman front matter is followed by a body that restarts in arabic" {
  runs = [Run { pages: 4, style: :roman }, Run { pages: 3, style: :arabic, restarts: true }]
  expect printed(runs) == ["i", "ii", "iii", "iv", "1", "2", "3"]
  expect assign(runs).map(folio => folio.run) == [0, 0, 0, 0, 1, 1, 1]
}

test "a run that doesn't restart carries on the count, even in another style" {
  expect printed([
    Run { pages: 2, style: :roman },
    Run { pages: 2, style: :arabic },
    Run { pages: 1, style: :arabic },
    Run { pages: 1, style: :roman },
  ]) == ["i", "ii", "3", "4", "5", "vi"]
}

test "a book of no runs has no pages" { expect assign([]).is_empty() }

test "a run without pages is refused" {
  empty = Run { pages: each(0, -1, Int.min_value()), style: each(Style.all), restarts: true }
  expect assign([Run { pages: 2, style: :roman }, empty, empty]) fails :no_pages(1)
}

test "roman folios go up to 3999, and no further" {
  expect printed([Run { pages: 3999, style: :roman }]).last() == "mmmcmxcix"
  expect assign([
    Run { pages: each(4000, Int.max_value()), style: :roman },
  ]) fails :too_large_for_roman(0)
}

test "the roman limit is on a page's number, and not on its place in the book" {
  body = Run { pages: 3999, style: :arabic }
  expect assign([body, Run { pages: 1, style: :roman }]) fails :too_large_for_roman(1)
  expect printed([body, Run { pages: 1, style: :roman, restarts: true }]).last() == "i"
  expect printed([body, Run { pages: 1, style: :arabic }]).last() == "4000"
}

test "a refusal says what's wrong, and where" {
  expect "{Refusal.no_pages(2)}" == "the run at index 2 needs at least one page"
  expect "{Refusal.too_large_for_roman(0)}" == "the run at index 0 needs a roman numeral above 3999"
}

fn chapter(pages: Int) -> Run { Run { pages, style: :arabic, opens_on_recto: true } }

test "a blank verso is counted, but prints nothing" {
  expect printed([chapter(3), chapter(1), chapter(2)]) == ["1", "2", "3", "", "5", "", "7", "8"]
}

test "the blank before a restart belongs to the run before it" {
  runs = [Run { pages: 3, style: :roman }, Run { ..chapter(2), restarts: true }]
  expect printed(runs) == ["i", "ii", "iii", "", "1", "2"]
  expect assign(runs)[3] == Folio { run: 0, style: :roman, number: 4, is_blank: true }
}

test "no blank is added before a run that's already on a recto, or at the end" {
  expect printed([chapter(2), chapter(1)]) == ["1", "2", "3"]
}

test "a page's side goes by its place in the book, and not by its number" {
  expect printed([
    Run { pages: 1, style: :roman },
    Run { pages: 2, style: :arabic, restarts: true },
    chapter(1),
  ]) == ["i", "1", "2", "", "4"]
}

test "a blank needs no numeral, so it may follow the last roman page" {
  folios = assign([Run { pages: 3999, style: :roman }, chapter(1)])
  expect folios[3998..].map(folio => folio.printed()) == ["mmmcmxcix", "", "4001"]
}

test "a blank counts toward the roman limit of the pages after it" {
  last = Run { pages: 2, style: :roman }
  expect printed([chapter(3997), last]).last() == "mmmcmxcix"
  expect assign([chapter(3997), Run { ..last, opens_on_recto: true }]) fails :too_large_for_roman(1)
}
