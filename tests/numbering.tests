// Numbers books, and looks at their entries, their citations and what their pages print.
import folios { Folio, Run, RunKind, Style, assign }
import ./books {
  appendix, arabic, chapter, illustrated_appendix, manual, plate, plates, printed, real_book,
  supplement, two_sections,
}

// ## Counting

test "roman front matter is followed by a body that restarts in arabic" {
  runs = [Run { pages: 4, style: :roman }, Run { pages: 3, style: :arabic, restarts: true }]
  expect printed(runs) == ["i", "ii", "iii", "iv", "1", "2", "3"]
  expect assign(runs).map(folio => folio.run) == [0, 0, 0, 0, 1, 1, 1]
}

test "a run that doesn't restart carries on the count, even in another style" {
  expect printed([
    Run { pages: 2, style: :roman },
    Run { pages: 2, style: :arabic },
    Run { pages: 1, style: :arabic },
    Run { pages: 1, style: :roman },
  ]) == ["i", "ii", "3", "4", "5", "vi"]
}

test "a book of no runs has no pages" { expect assign([]).is_empty() }

// ## Blanks

test "a blank verso is counted, but prints nothing" {
  expect printed([chapter(3), chapter(1), chapter(2)]) == ["1", "2", "3", "", "5", "", "7", "8"]
}

test "the blank before a restart belongs to the run before it" {
  runs = [Run { pages: 3, style: :roman }, Run { ..chapter(2), restarts: true }]
  expect printed(runs) == ["i", "ii", "iii", "", "1", "2"]
  expect assign(runs)[3] == Folio { run: 0, style: :roman, number: 4, kind: :blank }
}

test "no blank is added before a run that's already on a recto, or at the end" {
  expect printed([chapter(2), chapter(1)]) == ["1", "2", "3"]
}

test "a page's side goes by its place in the book, and not by its number" {
  expect printed([
    Run { pages: 1, style: :roman },
    Run { pages: 2, style: :arabic, restarts: true },
    chapter(1),
  ]) == ["i", "1", "2", "", "4"]
}

// ## Blind pages

test "blind pages are numbered as usual, but print nothing" {
  runs = [Run { pages: 3, style: :roman, kind: :blind }, Run { pages: 2, style: :roman }]
  expect printed(runs) == ["", "", "", "iv", "v"]
  expect assign(runs)[2] == Folio { run: 0, style: :roman, number: 3, kind: :blind }
}

test "a blind opener hides only its first page, wherever the count stands" {
  opener = Run { ..chapter(3), kind: :blind_opener }
  expect printed([opener, opener]) == ["", "2", "3", "", "", "6", "7"]
}

test "a blank after a blind page is still a blank" {
  runs = [Run { ..arabic(1), kind: each(RunKind.blind, RunKind.blind_opener) }, chapter(1)]
  expect assign(runs).map(folio => folio.kind) == [:blind, :blank, :printed]
}

// ## Plates

test "the count carries on across plates" {
  expect printed([arabic(128), plates(16), arabic(1)])[144] == "129"
  expect printed([arabic(1), plates(2), plates(2), chapter(1)]) == ["1", "", "", "", "", "", "3"]
}

test "a book that begins with plates counts from 1 after them, whatever their options" {
  first = Run { ..plates(2), style: each(Style.all), opens_on_recto: each(false, true) }
  expect assign([first]) == [plate(0), plate(0)]
  expect printed([first, Run { pages: 2, style: :roman }]) == ["", "", "i", "ii"]
}

// ## Every kind of page together

test "a book has blind pages, blanks and plates, and each entry says which it is" {
  expect assign(real_book) == [
    Folio { run: 0, style: :roman, number: 1, kind: :blind },
    Folio { run: 0, style: :roman, number: 2, kind: :blind },
    Folio { run: 0, style: :roman, number: 3, kind: :blind },
    Folio { run: 0, style: :roman, number: 4, kind: :blind },
    Folio { run: 1, style: :roman, number: 5, kind: :blind },
    Folio { run: 1, style: :roman, number: 6 },
    Folio { run: 1, style: :roman, number: 7 },
    Folio { run: 1, style: :roman, number: 8, kind: :blank },
    Folio { run: 2, style: :arabic, number: 1, kind: :blind },
    Folio { run: 2, style: :arabic, number: 2 },
    Folio { run: 2, style: :arabic, number: 3 },
    Folio { run: 2, style: :arabic, number: 4, kind: :blank },
    plate(3),
    plate(3),
    plate(3),
    plate(3),
    Folio { run: 4, style: :arabic, number: 5 },
    Folio { run: 4, style: :arabic, number: 6 },
  ]

  expect printed(real_book).join("|") == "|||||vi|vii|||2|3||||||5|6"
}

test "a page has a citation whether or not it prints, but a blank or a plate has none" {
  citations = assign(real_book).map(folio => folio.citation() else "-")
  expect citations.join(" ") == "i ii iii iv v vi vii - 1 2 3 - - - - - 5 6"
}

// ## Prefixes

test "a prefix is part of what a page prints, and of its citation" {
  expect printed(manual) == ["1", "2", "3", "", "A-1", "A-2", "A-3", "", "", "B-2"]
  citations = assign(manual).map(folio => folio.citation() else "none")
  expect citations.join(" ") == "1 2 3 none A-1 A-2 A-3 none B-1 B-2"
}

test "a blank takes the prefix of the run that it belongs to" {
  book = assign(manual)
  expect book[3] == Folio { run: 0, style: :arabic, number: 4, kind: :blank }
  expect book[7]
    == Folio { run: 1, style: :arabic, number: 4, prefix: Frozen.of("A-"), kind: :blank }
}

test "a prefix works in either style, isn't inherited, and doesn't restart the count" {
  expect printed(supplement) == ["Si", "Sii", "S3", "S4", "5"]
}

test "a prefix has no effect on plates" {
  expect printed(illustrated_appendix) == ["A-1", "A-2", "", "", "A-3", "A-4"]
  expect assign(illustrated_appendix)[2..4] == [plate(1), plate(1)]
}

test "a prefix is printed exactly as it's given" (prefix: Text) {
  expect printed(two_sections) == ["§ 1", "§ 2", "§ 1", "§ 2"]
  expect printed([appendix(prefix, 1)]) == [prefix + "1"]
}
