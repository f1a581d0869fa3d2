# folios
This Stet package works out the folio, or printed page number, of each physical page of a book. It's for layout programs, which have to number the opening pages in roman, start again at 1 for the body, and leave a page blank so that a chapter can open on the right. It also follows a reference such as "see page xii" to its page, and converts roman numerals in both directions.

## Numbering a book
Add the package to your program with `stet add DIR book/folios`, where DIR is this folder. Then describe your book as a list of runs, which are stretches of pages that are numbered alike, and pass it to `folios.assign`. You get back an entry for each physical page. To try this example, save it as src/main.stet in your program, and run `stet run src/main.stet`.

```stet
import book/folios { Run }

fn main() {
  preface = Run { pages: 3, style: :roman }

  // The chapter starts again at 1, and has to open on a recto, which is a right-hand page.
  chapter = Run { pages: 2, style: :arabic, restarts: true, opens_on_recto: true }

  for at, folio in folios.assign([preface, chapter]) {
    look = if folio.kind == :blank { "is blank" } else { "prints {folio.printed()}" }
    Console.print("Physical page {at + 1} {look}.")
  }
}
```
```text
Physical page 1 prints i.
Physical page 2 prints ii.
Physical page 3 prints iii.
Physical page 4 is blank.
Physical page 5 prints 1.
Physical page 6 prints 2.
```

## Terms
- A **recto** is a right-hand page, and a **verso** is the left-hand page on its back. Together they make a **leaf**. A book begins with a recto.
- A **blank** is an empty verso that the package adds so that the next run can open on a recto. It's counted, but prints nothing.
- A **blind page** has a number, but doesn't print it. Title pages are usually blind.
- A **plate** is a page of pictures on a leaf that's bound in among the others. It isn't counted, and has no number.
- A **prefix** is text that goes before a page's number, as "A-" does in "A-2".
- A page's **citation** is what the contents or an index call it, such as "xii" or "A-2". A blind page has one too.
- A **canonical numeral** is the usual lowercase roman spelling of a number, such as "iv". A **false numeral** is any other word of those letters, such as "iiii" or "vx".

## Handling a refusal
If a book can't be numbered, `assign` fails with a `Refusal`, and gives no entries. You can show it to the designer as it is, or `match` on the cases that are listed under "Refusals".

```stet
import book/folios { Run }

fn main() {
  chapter = Run { pages: 8, style: :arabic }
  plates = Run { pages: 3, style: :arabic, kind: :plates }

  book = folios.assign([chapter, plates]) catch refusal {
    Console.print("The book can't be numbered, because {refusal}.")
    return
  }

  Console.print("The book has {book.size} pages.")
}
```
```text
The book can't be numbered, because the run at index 1 needs an even number of pages for its plates.
```

## Following a reference
This book has blind pages, plates and an appendix. `folios.follow` finds the entry that a reference means, or says why it can't.

```stet
import book/folios { Run }

fn main() {
  book = folios.assign([
    // The title and copyright pages, a preface, a chapter, some plates, and the chapter's end.
    Run { pages: 4, style: :roman, kind: :blind },
    Run { pages: 3, style: :roman, kind: :blind_opener, opens_on_recto: true },
    Run { pages: 3, style: :arabic, kind: :blind_opener, restarts: true, opens_on_recto: true },
    Run { pages: 4, style: :arabic, kind: :plates },
    Run { pages: 2, style: :arabic },
    // An appendix, which is numbered by itself.
    Run { pages: 2, style: :arabic, prefix: "A-", restarts: true, opens_on_recto: true },
  ])

  for reference in ["v", "5", "A-2", "4", "xii", "iiii"] {
    answer = match folios.follow(book, reference) {
      :page(index) => "is entry {index}, which is a {book[index].kind} page"
      :ambiguous(indexes) => "could be any of the entries {indexes}"
      :blank => "is blank, so the reference is probably stale"
      :no_such_page => "isn't in this book"
      :not_a_folio => "isn't a folio"
    }

    Console.print("Page {reference} {answer}.")
  }

  Console.print("The preface opens on page {book[4].citation() else "none"}.")
}
```
```text
Page v is entry 4, which is a blind page.
Page 5 is entry 16, which is a printed page.
Page A-2 is entry 19, which is a printed page.
Page 4 is blank, so the reference is probably stale.
Page xii isn't in this book.
Page iiii isn't a folio.
The preface opens on page v.
```

demo/main.stet is a longer example, which names the section that each reference leads to.

## Converting numerals
You can also use the roman numerals without a book.

```stet
import book/folios/roman

fn main() {
  if roman.format(1994) is some(numeral) { Console.print("1994 is written {numeral}.") }
  if roman.parse("xii") is some(number) { Console.print("xii is {number}.") }
  if roman.parse("iiii") is none { Console.print("iiii isn't canonical.") }
}
```
```text
1994 is written mcmxciv.
xii is 12.
iiii isn't canonical.
```

## Calls
| Call | What it does |
|-|-|
| `folios.assign(runs)` | Returns a `Folio` for each physical page, starting with a recto. It may fail with a refusal, as listed below. |
| `folio.printed()` | Returns the text on the page, which is empty for a blank verso, a blind page or a plate. |
| `folio.citation()` | Returns the page's prefix and its number in its style, whether or not it prints, or none for a blank or a plate. |
| `folios.follow(book, text)` | Returns the `Destination` of a reference, as listed below. It reads the whole book on each call, and the text again wherever a new prefix begins. |
| `roman.format(number)` | Returns the lowercase numeral of a number from 1 to 3999, or else none. |
| `roman.parse(text)` | Returns the number of a canonical lowercase numeral, or else none. To accept "XII" too, pass `text.lower_ascii()`. |

## Runs
Give each chapter or other section a `Run` of its own. It has a count of `pages`, a `style` (`:roman` or `:arabic`), and four options:
- `restarts` numbers its first page 1. Otherwise the count carries on, even if the style changes.
- `opens_on_recto` puts a blank verso before it, if it needs one. The blank carries on the run before it. Use this with `restarts` to keep odd numbers on rectos.
- `prefix` goes directly before each of its numbers, exactly as you give it, so "A-" makes "A-4" or "A-iv". It's empty by default, which means none. The next run doesn't inherit it, and a change of prefix doesn't restart the count.
- `kind` is `:ordinary` unless you choose one of these:
  - `:blind` pages are numbered as usual, but print nothing.
  - A `:blind_opener` has a blind first page, and the rest print.
  - `:plates` have no number and print nothing, and the count carries on across them. They're whole leaves, so they always open on a recto, after a counted blank if they need one. Their style and prefix have no effect. To put them inside a chapter, split its run after a verso, and let the second part ask for the same prefix, but no restart or blind opener.

## Entries
Each entry is a `Folio`. It has the index of its `run`, its `number`, its `prefix`, its `style` and its `kind`, which is `:printed`, `:blind`, `:blank` or `:plate`. A plate's number, prefix and style are none, and a blank has the prefix and style of its run. The prefix is a `Frozen<Text>?`, which a run's pages share, and is none if the run has none. A constant can't hold a `Frozen`, so number a book with prefixes at run time.

A run or an entry that's put in a text shows its fields. Its prefix is escaped as a text in a record of your own is, as in `prefix: "a\"b"`, and is left out if it has none.

## Refusals
`assign` names the first run at fault, and the first of these reasons that applies to it.
1. `:no_pages(index)`: it has no pages.
2. `:odd_plates(index)`: it has an odd number of plates.
3. `:restarting_plates(index)`: it has plates, and asks to restart.
4. `:too_large_for_roman(index)`: a page, printed or blind, would need a numeral above 3999.
5. `:too_long(index)`: it would take the book past its limit.
6. `:false_numeral(index)`: its prefix would give a page, printed or blind, a citation that's all roman letters but isn't a canonical numeral, as "i" makes "iiii" of page iii. That only happens to a roman run whose prefix is all lowercase roman letters, so "i-" or "I" is fine.

A book can have at most 1,000,000 physical pages, blanks and plates included, however many runs or restarts it has. That limit is `folios.max_pages`. The run at fault is the first whose last page would lie past it, so if a blank tips the book over, that's the run that needed the recto.

## References
`follow` gives the first of these answers that applies. Indexes are among the book's entries, from 0. Style matters, so "v" never finds page 5, nor "5" page v. So does the prefix, which is matched exactly: "A-2" never finds page 2, nor "2" page A-2.
1. `:not_a_folio`: the text isn't a folio, either alone or directly after a prefix that one of the book's numbered pages has. A folio is a canonical lowercase numeral, or ASCII digits of any length that don't begin with 0.
2. `:page(index)`: exactly one page has that citation.
3. `:ambiguous(indexes)`: several have it, as after a restart, or as page 11 and page 1 with the prefix "1" do. It lists them all, in order.
4. `:blank`: a blank verso has that prefix and that number in that style, so the reference is probably stale.
5. `:no_such_page`.

## Saving and loading
Runs and entries can be saved as JSON or in the standard binary format, by themselves or in a record of yours, such as `data Job is Json, Bytes { runs: List<Run>, book: List<Folio> }`. A prefix is saved exactly, in a field named "prefix". If that field is missing, there's no prefix. Loading an entry that you couldn't build by hand fails, and doesn't stop your program.

Each entry is saved and loaded with its own copy of its prefix. So if a book's prefixes are very long, save just its runs, and number them again.

No other format takes a run or an entry. For CSV, XML, the columns of an SQL row or any other format, copy the fields to a record of your own. An SQL row can also hold them as JSON, in a field such as `json.AsText<List<Run>>`.

## What's proved
These hold for every input, provided that the program has the memory for the longest book. `assign`, `printed`, `citation`, `follow`, `format` and `parse` never panic or loop forever.

### Numerals
- Every number from 1 to 3999 has a numeral, which reads back as that number. No other number has one.
- The parser accepts exactly the numerals that `format` writes, which are the canonical ones.

### Pages
- Every physical page gets exactly one entry. Each run gets as many pages as it asked for, apart from blanks, in the order given. All but plates have their run's style and prefix.
- The pages of a blind run, and the first page of a blind opener, are blind. No others are.
- The pages of a run of plates are plates, and no others are. They're whole leaves, and have no number, style, prefix or citation.
- The book's first counted page is 1, and so is the first page of a run that restarts. Every other counted page, even a blank or a blind one, is exactly one more than the counted page before it. So no number repeats without a restart.
- A run that asks for a recto opens on one, and so do plates. A blank is only ever the verso just before such a run, so there are never two in a row, or one at either end of the book.
- If every run that restarts also asks for a recto, odd numbers are on rectos and even ones on versos.
- Blanks, blind pages and plates print nothing. Any other page prints its prefix and then its number in its style, and the text after the prefix reads back as the number.

### Citations and references
- A printed or blind page's citation is its prefix and then its number in its style. A blank has none.
- `follow` gives the first of its five answers that applies, for any text. So a page's citation leads back to it, or is ambiguous with that page listed, and no reference leads to a blank, a plate or a page with another citation.
- In a book that `assign` has numbered, a false numeral such as "iiii" or "vx" never leads to a page, whatever the prefixes.
- If no run has a prefix, no entry has one, and `follow` calls any text but a plain folio `:not_a_folio`.

### Changing a book
These hold provided that the book is still accepted afterward.
- Giving runs prefixes changes no page's number, side or kind.
- Making pages blind changes no page's number or side.
- Putting plates between two runs, after a verso, changes no page's number or side. Nor does splitting a run to make room for them.

### Saving
- Any list of runs, or of entries, that's saved as JSON or in the binary format loads back equal, prefixes included.

### Refusing a book
- A book is refused if one of the six reasons under "Refusals" applies to one of its runs, and never otherwise. So an accepted book has at most 1,000,000 physical pages, and a book within that limit is never refused for its length.
- A refusal names the first run at fault, and gives that run's first reason. The runs before it make a book that's accepted.
- A run is refused as `:too_large_for_roman` only if the same run in arabic would end on a number above 3999, or would make the book too long.
- A run is refused as `:false_numeral` only if it's roman, and has a prefix that's all lowercase roman letters.
- A refusal's words begin with "the run at index" and that run's index.

## What's only tested
Tests check each of these on chosen or generated inputs, and no proof covers them.
- The proofs' definitions of a book mean what a typesetter would. Generated books and their refusals are compared with a plain model that turns the pages one by one, and their references with one that looks pages up by their text.
- The proofs' definition of a canonical numeral is the usual one. All 3999 are compared with the schoolbook method.
- "XII" is accepted once it's lowered.
- A `Run`'s options are off, it has no prefix, and its kind is ordinary, unless you ask otherwise.
- The rest of a refusal's words give its reason.
- A run or an entry that's put in a text looks as a record of your own would.
- Runs and entries load back equal from a record of your own. A prefix is saved in a field named "prefix", and what was saved without that field loads with none.
- An entry loads just if it could be built by hand.
- Refusing a huge count takes no more memory than numbering the longest book, and a long prefix takes no more memory for having many pages.
- A built program can number the longest books, follow references in them, save and load one, and refuse the largest count.
- The examples above print what's shown, in a new program that adds the package. The demo's folios and references are right too.
- The advice in UPGRADING.md on patterns, plain values and logs works.

## What's checked at run time
A `Folio` that you build or change by hand panics if its number is below 1, or if it's a printed or blind page that would need a numeral above 3999. It also panics if it's a plate with a number, a style or a prefix, or any other page without both a number and a style. Tests try both sides of each limit.

## Speed and size
These figures were measured by hand, and no test checks them. Numbering a million pages takes about 32 MB and 7 ms, and a refusal takes no more. A million prefixes, or a million roman pages whose prefix is all roman letters, take about 0.1 s to number. Following a reference in a book of a million pages takes 2 to 4 ms, or about 10 ms if its pages have prefixes.

## Upgrading
If you used an earlier version, read [UPGRADING.md](UPGRADING.md). It says what to change in your program, and warns that entries saved with an `is_blank` field don't carry over.
