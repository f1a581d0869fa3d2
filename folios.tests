import ./tests/books {
  appendix, arabic, chapter, illustrated_appendix, manual, plate, plates, printed, real_book,
  supplement, two_sections,
}
import ./tests/drawing { FewPages, Options, Part, Prefix, prefixed_runs, short_run }

test "roman front matter is followed by a body that restarts in arabic" {
  runs = [Run { pages: 4, style: :roman }, Run { pages: 3, style: :arabic, restarts: true }]
  expect printed(runs) == ["i", "ii", "iii", "iv", "1", "2", "3"]
  expect assign(runs).map(folio => folio.run) == [0, 0, 0, 0, 1, 1, 1]
}

test "a run that doesn't restart carries on the count, even in another style" {
  expect printed([
    Run { pages: 2, style: :roman },
    Run { pages: 2, style: :arabic },
    Run { pages: 1, style: :arabic },
    Run { pages: 1, style: :roman },
  ]) == ["i", "ii", "3", "4", "5", "vi"]
}

test "a book of no runs has no pages" { expect assign([]).is_empty() }

test "a blank verso is counted, but prints nothing" {
  expect printed([chapter(3), chapter(1), chapter(2)]) == ["1", "2", "3", "", "5", "", "7", "8"]
}

test "the blank before a restart belongs to the run before it" {
  runs = [Run { pages: 3, style: :roman }, Run { ..chapter(2), restarts: true }]
  expect printed(runs) == ["i", "ii", "iii", "", "1", "2"]
  expect assign(runs)[3] == Folio { run: 0, style: :roman, number: 4, kind: :blank }
}

test "no blank is added before a run that's already on a recto, or at the end" {
  expect printed([chapter(2), chapter(1)]) == ["1", "2", "3"]
}

test "a page's side goes by its place in the book, and not by its number" {
  expect printed([
    Run { pages: 1, style: :roman },
    Run { pages: 2, style: :arabic, restarts: true },
    chapter(1),
  ]) == ["i", "1", "2", "", "4"]
}

test "blind pages are numbered as usual, but print nothing" {
  runs = [Run { pages: 3, style: :roman, kind: :blind }, Run { pages: 2, style: :roman }]
  expect printed(runs) == ["", "", "", "iv", "v"]
  expect assign(runs)[2] == Folio { run: 0, style: :roman, number: 3, kind: :blind }
}

test "a blind opener hides only its first page, wherever the count stands" {
  opener = Run { ..chapter(3), kind: :blind_opener }
  expect printed([opener, opener]) == ["", "2", "3", "", "", "6", "7"]
}

test "a blank after a blind page is still a blank" {
  runs = [Run { ..arabic(1), kind: each(RunKind.blind, RunKind.blind_opener) }, chapter(1)]
  expect assign(runs).map(folio => folio.kind) == [:blind, :blank, :printed]
}

test "a book has blind pages, blanks and plates, and each entry says which it is" {
  expect assign(real_book) == [
    Folio { run: 0, style: :roman, number: 1, kind: :blind },
    Folio { run: 0, style: :roman, number: 2, kind: :blind },
    Folio { run: 0, style: :roman, number: 3, kind: :blind },
    Folio { run: 0, style: :roman, number: 4, kind: :blind },
    Folio { run: 1, style: :roman, number: 5, kind: :blind },
    Folio { run: 1, style: :roman, number: 6 },
    Folio { run: 1, style: :roman, number: 7 },
    Folio { run: 1, style: :roman, number: 8, kind: :blank },
    Folio { run: 2, style: :arabic, number: 1, kind: :blind },
    Folio { run: 2, style: :arabic, number: 2 },
    Folio { run: 2, style: :arabic, number: 3 },
    Folio { run: 2, style: :arabic, number: 4, kind: :blank },
    plate(3),
    plate(3),
    plate(3),
    plate(3),
    Folio { run: 4, style: :arabic, number: 5 },
    Folio { run: 4, style: :arabic, number: 6 },
  ]

  expect printed(real_book).join("|") == "|||||vi|vii|||2|3||||||5|6"
}

test "a page has a citation whether or not it prints, but a blank or a plate has none" {
  citations = assign(real_book).map(folio => folio.citation() else "-")
  expect citations.join(" ") == "i ii iii iv v vi vii - 1 2 3 - - - - - 5 6"
}

test "the count carries on across plates" {
  expect printed([arabic(128), plates(16), arabic(1)])[144] == "129"
  expect printed([arabic(1), plates(2), plates(2), chapter(1)]) == ["1", "", "", "", "", "", "3"]
}

test "a book that begins with plates counts from 1 after them, whatever their options" {
  first = Run { ..plates(2), style: each(Style.all), opens_on_recto: each(false, true) }
  expect assign([first]) == [plate(0), plate(0)]
  expect printed([first, Run { pages: 2, style: :roman }]) == ["", "", "i", "ii"]
}

test "a prefix is part of what a page prints, and of its citation" {
  expect printed(manual) == ["1", "2", "3", "", "A-1", "A-2", "A-3", "", "", "B-2"]
  citations = assign(manual).map(folio => folio.citation() else "none")
  expect citations.join(" ") == "1 2 3 none A-1 A-2 A-3 none B-1 B-2"
}

test "a blank takes the prefix of the run that it belongs to" {
  book = assign(manual)
  expect book[3] == Folio { run: 0, style: :arabic, number: 4, kind: :blank }
  expect book[7]
    == Folio { run: 1, style: :arabic, number: 4, prefix: Frozen.of("A-"), kind: :blank }
}

test "a prefix works in either style, isn't inherited, and doesn't restart the count" {
  expect printed(supplement) == ["Si", "Sii", "S3", "S4", "5"]
}

test "a prefix has no effect on plates" {
  expect printed(illustrated_appendix) == ["A-1", "A-2", "", "", "A-3", "A-4"]
  expect assign(illustrated_appendix)[2..4] == [plate(1), plate(1)]
}

test "a prefix is printed exactly as it's given" (prefix: Text) {
  expect printed(two_sections) == ["§ 1", "§ 2", "§ 1", "§ 2"]
  expect printed([appendix(prefix, 1)]) == [prefix + "1"]
}

// A plain model, which turns the pages one at a time as a typesetter would.
fn turn_pages(runs: [Run]) -> List<Folio> fails Refusal {
  var book = List<Folio>(), counter = 0, is_recto_next = true
  for index, run in runs {
    if run.pages <= 0 { fail :no_pages(index) }

    if run.kind == :plates {
      if run.pages / 2 * 2 != run.pages { fail :odd_plates(index) }
      if run.restarts { fail :restarting_plates(index) }
    }

    while (run.opens_on_recto or run.kind == :plates) and not is_recto_next {
      counter += 1
      book.push(Folio {
        run: index - 1,
        style: runs[index - 1].style,
        number: counter,
        prefix: prefix_of_pages(runs[index - 1]),
        kind: :blank,
      })

      is_recto_next = not is_recto_next
    }

    if run.restarts { counter = 0 }
    var is_hidden = run.kind != :ordinary
    for _ in 0..run.pages {
      is_recto_next = not is_recto_next
      if run.kind == :plates {
        book.push(plate(index))
        continue
      }

      counter += 1
      if run.style == :roman and counter > 3999 { fail :too_large_for_roman(index) }
      kind: PageKind = if is_hidden { :blind } else { :printed }
      prefix = prefix_of_pages(run)
      book.push(Folio { run: index, style: run.style, number: counter, prefix, kind })
      if run.kind == :blind_opener { is_hidden = false }
    }

    if book.size > 1_000_000 { fail :too_long(index) }

    if run.prefix != "" and book.last_items(run.pages).any(folio => has_false_numeral_on(folio)) {
      fail :false_numeral(index)
    }
  }

  book
}

fn has_false_numeral_on(folio: Folio) -> Bool {
  folio.citation() is some(text)
    and text.trim_chars(roman_letters) == ""
    and roman.parse(text) is none
}

const roman_letters = ascii_set("ivxlcdm")

fn prefix_of_pages(run: Run) -> Frozen<Text>? {
  if run.prefix == "" { none } else { Frozen.of(run.prefix) }
}

// A few of the longer runs together land on either side of the roman limit.
table Length     | pages: Int {
  empty          | 0
  one            | 1
  two            | 2
  three          | 3
  half_the_limit | 1999
  near_the_limit | 3997
}

test "a book gets the same folios, or the same refusal, as from the model" (
  parts: [(Length, Options); 6],
) {
  runs = parts.map(((length, options)) => options.run(length.pages))
  for size in 0..=runs.size { expect_same_outcome(runs[..size]) }
}

test "a book of short runs gets the same folios as from the model" (parts: [Part; 8]) {
  runs = parts.map(short_run)
  expect assign(runs) == turn_pages(runs)
}

test "a book with prefixes gets the same folios as from the model" (parts: [(Part, Prefix); 8]) {
  runs = prefixed_runs(parts)
  expect assign(runs) == turn_pages(runs)
}

type RomanWord = i | v | x | l | c | d | m | ix | xl | cm | mmm | mid | vile

test "a book with prefixes of roman letters is refused just where the model refuses it" (
  parts: [(Part, RomanWord); 4],
) {
  runs = parts.map(((part, word)) => Run { ..short_run(part), prefix: word.name })
  for size in 0..=runs.size { expect_same_outcome(runs[..size]) }
}

test "giving runs prefixes changes nothing else about their pages" (parts: [(Part, Prefix); 8]) {
  expect assign(prefixed_runs(parts)).map(folio => Folio { ..folio, prefix: none })
    == assign(parts.map(((part, _)) => short_run(part)))
}

test "making pages blind changes nothing else about them" (parts: [Part; 8]) {
  runs = parts.map(short_run)
  shown = runs.map(run => if run.kind == :plates { run } else { Run { ..run, kind: :ordinary } })
  unhidden = assign(runs)
    .map(folio => if folio.kind == :blind { Folio { ..folio, kind: :printed } } else { folio })
  expect unhidden == assign(shown)
}

// Puts plates into a book's runs before the entry at `place`, splitting a run if that's inside one.
fn bind_in(runs: [Run], place: Int, inset: Run) -> List<Run> {
  book = assign(runs)
  index = book.get(place)?.run else runs.size
  done = book[..place].count(folio => folio.run == index)
  if done == 0 { return runs[..index] + [inset] + runs[index..] }

  run = runs[index]
  kind: RunKind = if run.kind == :blind_opener { :ordinary } else { run.kind }
  tail = Run { pages: run.pages - done, style: run.style, kind }
  runs[..index] + [Run { ..run, pages: done }, inset, tail] + runs[index + 1..]
}

test "plates after any verso change nothing about the other pages" (
  parts: [Part; 5],
  leaves: FewPages,
) {
  runs = parts.map(short_run)
  pages = assign(runs).map(folio => Folio { ..folio, run: 0 })
  for place in 0..=pages.size by 2 {
    bound = assign(bind_in(runs, place, plates(leaves * 2))).map(folio => Folio { ..folio, run: 0 })
    expect bound == pages[..place] + List.filled(leaves * 2, plate(0)) + pages[place..]
  }
}

// A plain model, which leafs through the book and compares text, as an indexer would.
fn look_up(book: [Folio], reference: Str) -> Destination {
  var found = List<Size>()
  for at, folio in book {
    if folio.citation() is some(citation) and citation == reference { found.push(at) }
  }

  if found.size == 1 { return :page(found[0]) }
  if found.size > 1 { return :ambiguous(found) }
  for folio in book {
    if folio.kind == :blank and Folio { ..folio, kind: :printed }.printed() == reference {
      return :blank
    }
  }

  :no_such_page
}

test "every folio leads where it does in the model" (parts: [Part; 8]) {
  book = assign(parts.map(short_run))
  for number in 1..=book.size + 1 {
    numeral = roman.format(number) else panic("a short book's numbers all have numerals")
    expect follow(book, numeral) == look_up(book, numeral)
    expect follow(book, "{number}") == look_up(book, "{number}")
  }
}

test "every prefixed folio leads where it does in the model" (parts: [(Part, Prefix); 6]) {
  runs = prefixed_runs(parts)
  book = assign(runs)
  prefixes: List<Text> = [""] + runs.filter(run => run.kind != :plates).map(run => run.prefix)
  for prefix in Prefix.all {
    for number in 1..=book.size + 1 {
      numeral = roman.format(number) else panic("a short book's numbers all have numerals")
      for reference in ["{prefix.text}{numeral}", "{prefix.text}{number}"] {
        is_folio = prefixes.any(
          known => reference.strip_prefix(known) is some(rest) and follow([], rest) != :not_a_folio
        )
        expect follow(book, reference)
          == if is_folio { look_up(book, reference) } else { :not_a_folio }
      }
    }
  }
}

type Room = Int where 0 <= it <= 5

test "a book near the longest gets the same folios, or the same refusal, as from the model" (
  room: Room,
  parts: [(Room, Options); 2],
) {
  runs = [arabic(1_000_000 - room)] + parts.map(((pages, options)) => options.run(pages))
  expect_same_outcome(runs)
}

type Outcome = numbered(List<Folio>) | refused(Refusal)

fn outcome(number_book: fn() -> List<Folio> fails Refusal) -> Outcome {
  :numbered(number_book() catch refusal { return :refused(refusal) })
}

fn expect_same_outcome(runs: [Run]) {
  expect outcome(() => assign(runs)) == outcome(() => turn_pages(runs))
}
