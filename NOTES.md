# Notes

## Open questions
- Does rule 16 reach back to entries that were saved before there were plates, which have `is_blank` in place of `kind`? For now it covers only those saved since plates, since the older ones didn't load correctly in the last version without prefixes either. README.md warns of them.

## Rules that must always hold
1. Any number from 1 to 3999 that I turn into a numeral reads back as the same number.
2. Only a canonical numeral is accepted, so "iiii" or "vx" never sends a reader to some page.
3. Every physical page gets exactly one entry. None of my pages is lost, added or moved.
4. Only blanks, blind pages and plates print nothing. Every other page prints its number. Blanks and blind pages are counted.
5. Numbers go up by exactly one from each counted page to the next, across any plates, except where a run restarts at 1.
6. Plates open on a recto, and so does a chapter that has to. No blank is added that isn't needed for that.
7. A refusal names the first run at fault and its reason, and gives no folios.
8. No page count, however large, stops my program. A book is refused for its length only if it would have more than 1,000,000 physical pages, plates included, and no such book is ever accepted.
9. A plate has no number, and never passes for a numbered page.
10. A page's citation always leads back to that page, or is called ambiguous with that page listed.
11. A reference never leads to a blank, a plate or a page with another citation.
12. Making pages blind, or putting plates in after a verso, changes no page's number or side in a book that's still accepted.
13. Giving runs prefixes changes no page's number, side or kind in a book that's still accepted.
14. A book without prefixes gets the same folios, refusals and answers to references as it did before there were prefixes.
15. Any runs or entries that I save, as JSON or in the binary format, load back equal to what I saved, prefixes included.
16. Runs and entries saved before there were prefixes load as the same runs and entries.

## Other rules
- The book's first physical page is a recto. Its first counted page is numbered 1, whether or not its run restarts.
- A page's side goes by its place in the book, and not by whether its number is odd.
- A change of style doesn't restart the count: iv is followed by 5.
- A restart doesn't imply a recto, so a run that only restarts can put page 1 on a verso.
- A blank is forced only before a run's first page, so each chapter is a run.
- A blank carries on the count of the run before it: v is followed by a blank vi, and then by a restart's 1.
- No blank is added after the last run, so a book can have an odd number of pages.
- A run of no pages is refused, even if it asks for nothing else.
- A run's reasons for refusal come in this order: no pages, an odd number of plates, plates that restart, the roman limit, length, a false numeral.
- A book is refused if a page, printed or blind, would need a roman numeral above 3999. A blank has no citation, so it may count as 4000, and then no reference names it.
- A book is refused if a prefix would give a page, printed or blind, a false numeral: a citation made only of the letters i, v, x, l, c, d and m that isn't a canonical numeral. Only the whole citation counts, so "A-i" is accepted, and "A-iiii" leads to its page iii. No other prefix is refused.
- The style or prefix of a run of plates changes nothing, not even its own entries.
- Refusing a huge count takes no more time or memory than numbering the longest book.
- Only lowercase numerals are canonical, so "XII" is rejected.
- A numeral is parsed by itself, with no spaces or punctuation around it. So is a reference, apart from its prefix.
- A reference is matched by its whole text, wherever the prefix ends. So "11" is ambiguous between page 11 and page 1 with the prefix "1", and "xi" between page xi and page i with the prefix "x".
- A folio without a prefix is still a folio in a book whose pages all have one.
- Digits that don't begin with 0 are a folio however many there are, so a huge number is no such page.
- A blank never makes a reference ambiguous. A reference is called blank only if no page has that citation.
- A run without a prefix is saved in JSON with `"prefix":""`. An entry without one has no such field.
- Loading doesn't number the runs, so runs that would be refused can be saved and loaded.
