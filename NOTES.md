# Notes

## Rules that must always hold
1. Any number from 1 to 3999 that I turn into a numeral reads back as the same number.
2. Only a canonical numeral is accepted, so "iiii" or "vx" never sends a reader to some page.
3. Every physical page gets exactly one entry. None of my pages is lost, added or moved.
4. A blank verso is counted, but nothing is printed on it. Every other page prints its number.
5. Numbers go up by exactly one from page to page, except where a run restarts at 1.
6. A chapter that has to open on a recto does, and no blank is added that isn't needed for that.
7. A refusal names the first run at fault and its reason, and gives no folios.
8. No page count, however large, stops my program. A book is refused for its length only if it would have more than 1,000,000 physical pages, and no such book is ever accepted.

## Other rules
- The book's first physical page is a recto, and is numbered 1 whether or not its run restarts.
- A page's side goes by its place in the book, and not by whether its number is odd.
- A change of style doesn't restart the count: iv is followed by 5.
- A restart doesn't imply a recto, so a run that only restarts can put page 1 on a verso.
- A blank is forced only before a run's first page, so each chapter is a run.
- A blank carries on the count of the run before it: v is followed by a blank vi, and then by a restart's 1.
- No blank is added after the last run, so a book can have an odd number of pages.
- A run of no pages is refused, even if it asks for nothing else.
- A book is refused if a page would have to print a roman numeral above 3999. A blank prints nothing, so it may count as 4000.
- Refusing a huge count takes no more time or memory than numbering the longest book.
- Only lowercase numerals are canonical, so "XII" is rejected.
- A numeral is parsed by itself, with no spaces or punctuation around it.
