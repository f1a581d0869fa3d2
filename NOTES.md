# Notes

## Open questions
- **Is "XII" a canonical numeral?** The spec only speaks of lowercase, so capitals are rejected, and each number has one spelling. A caller that wants them can lower the text first. Or `parse` could accept them.
- **Where in a run can a blank be forced?** Only before its first page. So each chapter is a run of its own, which carries on the numbering unless it restarts. Or a run could list the pages that its chapters open on.
- **Whose number does a blank verso take?** It carries on from the page before it. So front matter that ends on v is followed by a blank vi, and then by page 1. If it went with the next run, a chapter that restarts would open on 2, or follow a page 0.
- **Does a restart imply a recto?** No, the two are asked for separately. A run that only restarts can put page 1 on a verso, with no warning, and then rectos have even numbers until the next restart. Or every restart could force a recto.
- **What does a run of no pages mean?** It's refused, since skipping it would silently lose its restart or its recto. One that asks for neither, such as empty front matter, is refused too, so a caller has to leave it out. Or such a run could be skipped.
- **Is there a longest book?** The spec gives none, so an arabic run may have any number of pages. A count that's too large for memory stops the program and isn't refused, even if a later run is at fault. So a caller has to limit the total of counts that come from outside. Ten million pages take about 350 MB. Or `assign` could refuse a book above a limit, which the owner or the caller would choose.

## Rules that must always hold
1. Any number from 1 to 3999 that I turn into a numeral reads back as the same number.
2. Only a canonical numeral is accepted, so "iiii" or "vx" never sends a reader to some page.
3. Every physical page gets exactly one entry. None of my pages is lost, added or moved.
4. A blank verso is counted, but nothing is printed on it. Every other page prints its number.
5. Numbers go up by exactly one from page to page, except where a run restarts at 1.
6. A chapter that has to open on a recto does, and no blank is added that isn't needed for that.
7. A refusal names the first run at fault and its reason, and gives no folios.

## Other rules
- The book's first physical page is a recto, and is numbered 1 whether or not its run restarts.
- A page's side goes by its place in the book, and not by whether its number is odd.
- A change of style doesn't restart the count: iv is followed by 5.
- No blank is added after the last run, so a book can have an odd number of pages.
- A book is refused if a page would have to print a roman numeral above 3999. A blank prints nothing, so it may count as 4000.
- A numeral is parsed by itself, with no spaces or punctuation around it.
