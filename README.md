# folios
A Stet package that works out the folio, or printed page number, of each physical page of a book. It handles roman front matter, arabic restarts, and the blank versos that let chapters open on a recto. It also converts roman numerals in both directions.

Add it to your program with `stet add DIR book/folios`, where DIR is this folder.

```stet
import book/folios { Run }
import book/folios/roman

fn main() {
  pages = folios.assign([
    Run { pages: 3, style: :roman },
    Run { pages: 3, style: :arabic, restarts: true, opens_on_recto: true },
    Run { pages: 2, style: :arabic, opens_on_recto: true },
  ])

  Console.print(pages.map(folio => folio.printed()).join("|"))  // i|ii|iii||1|2|3||5|6
  Console.print(roman.format(1994) else "no numeral")  // mcmxciv
  if roman.parse("xii") is some(number) { Console.print("page {number}") }  // page 12
}
```

demo/main.stet is a longer example, which follows cross-references to their pages.

| Call | What it does |
|-|-|
| `folios.assign(runs)` | Returns a `Folio` for each physical page, starting with a recto. It fails with `:no_pages(index)` if a run has no pages, `:too_large_for_roman(index)` if one would print a numeral above 3999, or `:too_long(index)` if one would take the book past its limit. It names the first run at fault, and the first of those reasons that applies to it. |
| `folio.printed()` | Returns the text on the page, which is empty for a blank verso. |
| `roman.format(number)` | Returns the lowercase numeral of a number from 1 to 3999, or else none. |
| `roman.parse(text)` | Returns the number of a canonical lowercase numeral, or else none. To accept "XII" too, pass `text.lower_ascii()`. |

Give each chapter or other section a `Run` of its own. It has a count of `pages`, a `style` (`:roman` or `:arabic`), and two options:
- `restarts` numbers its first page 1. Otherwise the count carries on, even if the style changes.
- `opens_on_recto` puts a blank verso before it, if it needs one. The blank carries on the run before it. Use this with `restarts` to keep odd numbers on rectos.

A `Folio` has its `number`, its `style`, the index of its `run`, and whether it `is_blank`.

A book can have at most 1,000,000 physical pages, blanks included, however many runs or restarts it has. That limit is `folios.max_pages`. The run at fault is the first whose last page would lie past it, so if a blank tips the book over, that's the run that asked for the recto.

## What's proved
These hold for every input, provided that the program has the memory for the longest book.
- `assign`, `printed`, `format` and `parse` never panic or loop forever.
- Every number from 1 to 3999 has a numeral, which reads back as that number. No other number has one.
- The parser accepts exactly the numerals that `format` writes, which are the canonical ones.
- Every physical page gets exactly one entry. Each run gets as many printed pages as it asked for, in its own style and in the order given.
- The book's first page is 1, and so is the first page of a run that restarts. Every other page, blank or not, is exactly one more than the page before it. So no number repeats without a restart.
- A blank prints nothing. Any other page prints its number in its style, and that text reads back as the number.
- A run that asks for a recto opens on one. A blank is only ever the verso just before such a run, so there are never two in a row, or one at either end of the book.
- If every run that restarts also asks for a recto, odd numbers are on rectos and even ones on versos.
- A book is refused exactly when a run has no pages, would print a numeral above 3999, or would end past the 1,000,000th physical page. So no longer book is accepted, and no other is refused for its length.
- A run that's refused as too large would, in arabic, end on a page above 3999 or make the book too long.
- A refusal names the first run at fault, and gives that run's first reason, in the order above. The runs before it make a book that's accepted.
- A refusal's words begin with "the run at index" and that run's index.

## What's only tested
- That the proofs' definitions of a book mean what a typesetter would. Generated books, and their refusals, are compared with a plain model that turns the pages one by one.
- That a `Run`'s two options are off unless you ask for them.
- The rest of a refusal's words, which give its reason.
- The example above. test/readme.sh adds the package to a new program, runs the example there, and compares what it prints with its comments.
- That refusing a huge count takes no more memory than numbering the longest book. Chosen and generated counts are run under a limit on memory. Time is only measured by hand: a million pages take about 35 MB and 10 to 30 ms, and a refusal no more.
- That a built program numbers the longest books, and refuses the largest count. test/longest.stet runs them.
- That "XII" is accepted once it's lowered.
- What the demo prints, and where its cross-references lead.
- That the proofs' definition of a canonical numeral is the usual one. All 3999 are compared with the schoolbook method.

## What's checked at run time
A `Folio` that you build or change by hand panics if its number is below 1, or would have to print as a numeral above 3999. Tests try both sides of each limit.
