# Notes

## Rules that must always hold
1. Any number from 1 to 3999 that I turn into a numeral reads back as the same number.
2. Only a canonical numeral is accepted, so "iiii" or "vx" never sends a reader to some page.
3. Every physical page gets exactly one entry. None of my pages is lost, added or moved.
4. Only blanks, blind pages and plates print nothing. Every other page prints its number.
5. Every page but a plate is counted, and a plate never passes for a numbered page. Numbers go up by exactly one from each counted page to the next, except where a run restarts at 1.
6. Plates open on a recto, and so does a chapter that has to. No blank is added that isn't needed for that.
7. A refusal names the first run at fault and its reason, and gives no folios.
8. No page count, however large, stops my program. A book is refused for its length only if it would have more than 1,000,000 physical pages, plates included, and no such book is ever accepted.
9. A page's citation always leads back to that page, or is called ambiguous with that page listed. It never leads to a blank, a plate or a page with another citation, and nor does any other reference.
10. In a book that's still accepted, no page's number or side changes if I make pages blind, put plates in after a verso, or give runs prefixes. Prefixes change no page's kind either.
11. Any runs or entries that I save, as JSON or in the binary format, load back equal to what I saved, prefixes included. So do the runs that any earlier version saved, and the entries saved since there were plates. That leaves out the older entries that have `is_blank`.

## Other rules
- A page's side goes by its place in the book, and not by whether its number is odd. So a run that restarts without asking for a recto can put page 1 on a verso.
- A roman blank may count as 4000, since it needs no numeral. No reference then names it.
- Only a whole citation can be a false numeral. So the prefix "A-i" is accepted, and "A-iiii" leads to its page iii.
- A numeral is parsed by itself, with no spaces or punctuation around it. So is a reference, apart from its prefix.
- A run without a prefix is saved in JSON with `"prefix":""`. An entry without one has no such field.
- Loading doesn't number the runs, so runs that would be refused can be saved and loaded.
