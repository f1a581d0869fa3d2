# Reviews

## 2027-01-07, at 1e00586
One bug, which stops some existing callers from compiling. No wrong folio, refusal or destination was found.

### Bug: a program that saves or loads runs or entries no longer compiles
Input: this program, with the package added as README.md says.

```stet
import book/folios { Run }
import json { Json }

data Job { runs: List<Run> }
Job is Json

fn main() {
  job = json.decode<Job>(`{"runs":[{"pages":3,"style":"roman"}]}`)
  Console.print(folios.assign(job.runs).map(folio => folio.printed()).join("|"))
}
```

Right answer: it prints `i|ii|iii`, as it does with the package at 8d60bc7, before prefixes. The ticket says that a book without prefixes gets the same folios as before. README.md tells a user of that version "Your runs need no change", and names only a new `match` arm.

What it did: `Job is Json` is refused with "`Run` has the line `is Shown`, so it could be written as its text or as its parts". The caller can't add the line that the error asks for, since `Run is Json` in its own code is refused as `not-yours`.

A record with a `List<Folio>` is refused in the same way, and so is either record when it's saved or read as `Bytes`. All of these worked at 8d60bc7. So a layout program that keeps its runs or its numbered book in a file can't upgrade without rewriting how it saves them.

### For the owner to decide
These gaps are already named in NOTES.md or README.md, so they aren't counted as bugs.
- **Some prefixes get a book refused, which the ticket doesn't ask for.** Four roman pages with the prefix "v" are refused as `:false_numeral`, and so are two with the prefix "mid". The ticket would have them print "vi" to "viv", and "midi" and "midii". This is the open question in NOTES.md.
- **A prefix of digits can make a reference ambiguous.** With 11 plain pages, and then a restart with the prefix "1", "11" is ambiguous between entries 10 and 11. Both do print "11", so this looks right.
- **`follow` reads the whole book on each call.** Following every page of a 10,000-page book with 2,000 prefixes took 0.26 s. In a book of a million pages, each reference takes 3 to 9 ms. A reference of 100,000 digits took 3.5 s in a book whose 20,000 prefixes alternate between "1" and "11". No real book is likely to meet those last two.
- **A constant can't hold a book with prefixes.** The compiler says so, and one without prefixes still works.

### What was tried
All of it went through built programs that import the package.
- 30,000 generated books, and 2.2 million references in them, were compared with a model in Python, and all agreed. They mixed every kind of run and every refusal, counts near 3999 and at both ends of `Int`, and many repeated citations. Prefixes included digits, roman letters, spaces, NUL, quotes, combining accents, emoji, and one prefix inside another.
- `format` was tried from -2 to 4002, and `parse` on every numeral and every word of up to seven roman letters.
- Books of a million pages, in one run to a million runs, with no prefix, a million prefixed runs or a prefix of 1 MB, each took under 0.1 s to number. A huge count after a full book was refused in the same 31 MB that numbers it.
- The same callers were built against the versions before and after prefixes. They printed, compared and saved runs and entries, kept them in sets, arrays and constants, and shared a book between tasks. Only saving and loading differed.
