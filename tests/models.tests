// Compares the package with two plain models. They look like the code that they check, and have to
// stay separate from it, or one slip would change both.
import folios { Destination, Folio, PageKind, Refusal, Run, assign, follow }
import folios/roman
import ./books { arabic, plate }
import ./drawing { Options, Part, Prefix, prefixed_runs, short_run }

// ## Numbering

// A plain model, which turns the pages one at a time as a typesetter would.
fn turn_pages(runs: [Run]) -> List<Folio> fails Refusal {
  var book = List<Folio>(), counter = 0, is_recto_next = true
  for index, run in runs {
    if run.pages <= 0 { fail :no_pages(index) }

    if run.kind == :plates {
      if run.pages / 2 * 2 != run.pages { fail :odd_plates(index) }
      if run.restarts { fail :restarting_plates(index) }
    }

    while (run.opens_on_recto or run.kind == :plates) and not is_recto_next {
      counter += 1
      book.push(Folio {
        run: index - 1,
        style: runs[index - 1].style,
        number: counter,
        prefix: prefix_of_pages(runs[index - 1]),
        kind: :blank,
      })

      is_recto_next = not is_recto_next
    }

    if run.restarts { counter = 0 }
    var is_hidden = run.kind != :ordinary
    for _ in 0..run.pages {
      is_recto_next = not is_recto_next
      if run.kind == :plates {
        book.push(plate(index))
        continue
      }

      counter += 1
      if run.style == :roman and counter > 3999 { fail :too_large_for_roman(index) }
      kind: PageKind = if is_hidden { :blind } else { :printed }
      prefix = prefix_of_pages(run)
      book.push(Folio { run: index, style: run.style, number: counter, prefix, kind })
      if run.kind == :blind_opener { is_hidden = false }
    }

    if book.size > 1_000_000 { fail :too_long(index) }

    if run.prefix != ""
        and book.last_items(run.pages).any(folio => entry_cites_false_numeral(folio)) {
      fail :false_numeral(index)
    }
  }

  book
}

fn prefix_of_pages(run: Run) -> Frozen<Text>? {
  if run.prefix == "" { none } else { Frozen.of(run.prefix) }
}

const roman_letters = ascii_set("ivxlcdm")

// Goes by the text of a finished entry, where `assign` has to tell before it makes any.
fn entry_cites_false_numeral(folio: Folio) -> Bool {
  folio.citation() is some(text)
    and text.trim_chars(roman_letters) == ""
    and roman.parse(text) is none
}

type Outcome = numbered(List<Folio>) | refused(Refusal)

fn outcome(number_book: fn() -> List<Folio> fails Refusal) -> Outcome {
  :numbered(number_book() catch refusal { return :refused(refusal) })
}

fn expect_same_outcome(runs: [Run]) {
  expect outcome(() => assign(runs)) == outcome(() => turn_pages(runs))
}

test "a book of short runs gets the same folios as from the model" (parts: [Part; 8]) {
  runs = parts.map(short_run)
  expect assign(runs) == turn_pages(runs)
}

test "a book with prefixes gets the same folios as from the model" (parts: [(Part, Prefix); 8]) {
  runs = prefixed_runs(parts)
  expect assign(runs) == turn_pages(runs)
}

// A few of the longer runs together land on either side of the roman limit.
table Length     | pages: Int {
  empty          | 0
  one            | 1
  two            | 2
  three          | 3
  half_the_limit | 1999
  near_the_limit | 3997
}

test "a book gets the same folios, or the same refusal, as from the model" (
  parts: [(Length, Options); 6],
) {
  runs = parts.map(((length, options)) => options.run(length.pages))
  for size in 0..=runs.size { expect_same_outcome(runs[..size]) }
}

type Room = Int where 0 <= it <= 5

test "a book near the longest gets the same folios, or the same refusal, as from the model" (
  room: Room,
  parts: [(Room, Options); 2],
) {
  runs = [arabic(1_000_000 - room)] + parts.map(((pages, options)) => options.run(pages))
  expect_same_outcome(runs)
}

type RomanWord = i | v | x | l | c | d | m | ix | xl | cm | mmm | mid | vile

test "a book with prefixes of roman letters is refused just where the model refuses it" (
  parts: [(Part, RomanWord); 4],
) {
  runs = parts.map(((part, word)) => Run { ..short_run(part), prefix: word.name })
  for size in 0..=runs.size { expect_same_outcome(runs[..size]) }
}

// ## References

// A plain model, which leafs through the book and compares text, as an indexer would.
fn look_up(book: [Folio], reference: Str) -> Destination {
  var found = List<Size>()
  for at, folio in book {
    if folio.citation() is some(citation) and citation == reference { found.push(at) }
  }

  if found.size == 1 { return :page(found[0]) }
  if found.size > 1 { return :ambiguous(found) }
  for folio in book {
    if folio.kind == :blank and Folio { ..folio, kind: :printed }.printed() == reference {
      return :blank
    }
  }

  :no_such_page
}

test "every folio leads where it does in the model" (parts: [Part; 8]) {
  book = assign(parts.map(short_run))
  for number in 1..=book.size + 1 {
    numeral = roman.format(number) else panic("a short book's numbers all have numerals")
    expect follow(book, numeral) == look_up(book, numeral)
    expect follow(book, "{number}") == look_up(book, "{number}")
  }
}

test "every prefixed folio leads where it does in the model" (parts: [(Part, Prefix); 6]) {
  runs = prefixed_runs(parts)
  book = assign(runs)
  prefixes: List<Text> = [""] + runs.filter(run => run.kind != :plates).map(run => run.prefix)
  for prefix in Prefix.all {
    for number in 1..=book.size + 1 {
      numeral = roman.format(number) else panic("a short book's numbers all have numerals")
      for reference in ["{prefix.text}{numeral}", "{prefix.text}{number}"] {
        can_be_read = prefixes.any(
          known => reference.strip_prefix(known) is some(rest) and follow([], rest) != :not_a_folio
        )
        expect follow(book, reference)
          == if can_be_read { look_up(book, reference) } else { :not_a_folio }
      }
    }
  }
}
