# Reviews

## 2027-01-07, at 1e00586
One bug, which stops some existing callers from compiling. No wrong folio, refusal or destination was found.

### Bug: a program that saves or loads runs or entries no longer compiles
Input: this program, with the package added as README.md says.

```stet
import book/folios { Run }
import json { Json }

data Job { runs: List<Run> }
Job is Json

fn main() {
  job = json.decode<Job>(`{"runs":[{"pages":3,"style":"roman"}]}`)
  Console.print(folios.assign(job.runs).map(folio => folio.printed()).join("|"))
}
```

Right answer: it prints `i|ii|iii`, as it does with the package at 8d60bc7, before prefixes. The ticket says that a book without prefixes gets the same folios as before. README.md tells a user of that version "Your runs need no change", and names only a new `match` arm.

What it did: `Job is Json` is refused with "`Run` has the line `is Shown`, so it could be written as its text or as its parts". The caller can't add the line that the error asks for, since `Run is Json` in its own code is refused as `not-yours`.

A record with a `List<Folio>` is refused in the same way, and so is either record when it's saved or read as `Bytes`. All of these worked at 8d60bc7. So a layout program that keeps its runs or its numbered book in a file can't upgrade without rewriting how it saves them.

### For the owner to decide
These gaps are already named in NOTES.md or README.md, so they aren't counted as bugs.
- **Some prefixes get a book refused, which the ticket doesn't ask for.** Four roman pages with the prefix "v" are refused as `:false_numeral`, and so are two with the prefix "mid". The ticket would have them print "vi" to "viv", and "midi" and "midii". This is the open question in NOTES.md.
- **A prefix of digits can make a reference ambiguous.** With 11 plain pages, and then a restart with the prefix "1", "11" is ambiguous between entries 10 and 11. Both do print "11", so this looks right.
- **`follow` reads the whole book on each call.** Following every page of a 10,000-page book with 2,000 prefixes took 0.26 s. In a book of a million pages, each reference takes 3 to 9 ms. A reference of 100,000 digits took 3.5 s in a book whose 20,000 prefixes alternate between "1" and "11". No real book is likely to meet those last two.
- **A constant can't hold a book with prefixes.** The compiler says so, and one without prefixes still works.

### What was tried
All of it went through built programs that import the package.
- 30,000 generated books, and 2.2 million references in them, were compared with a model in Python, and all agreed. They mixed every kind of run and every refusal, counts near 3999 and at both ends of `Int`, and many repeated citations. Prefixes included digits, roman letters, spaces, NUL, quotes, combining accents, emoji, and one prefix inside another.
- `format` was tried from -2 to 4002, and `parse` on every numeral and every word of up to seven roman letters.
- Books of a million pages, in one run to a million runs, with no prefix, a million prefixed runs or a prefix of 1 MB, each took under 0.1 s to number. A huge count after a full book was refused in the same 31 MB that numbers it.
- The same callers were built against the versions before and after prefixes. They printed, compared and saved runs and entries, kept them in sets, arrays and constants, and shared a book between tasks. Only saving and loading differed.

## 2027-01-07, second review, at ac4ad8e
No new bug. The bug above is still open: its program prints `i|ii|iii` at 8d60bc7, and doesn't compile now. This review looked where the first didn't: at other languages, books changed by hand, and more ways to upgrade.

### For the owner to decide
None of these gives a wrong folio or destination, so they aren't counted as bugs.
- **README.md's advice on upgrading to prefixes leaves out three changes.** A pattern that lists every field of a `Run` or a `Folio` now needs `..`. A `Run` can't be passed where a `Plain` value is needed. The compiler points out both. The third is silent: `Log.line("{run}")` now puts quotes around the run, and a logged book has them around each entry.
- **An interpolated `Run` doesn't escape its prefix.** The prefix `a"b` is shown as `prefix: "a"b"`, and a newline breaks the line. Stet shows a caller's own record as `prefix: "a\"b"`.
- **More on the open question in NOTES.md.** The `:false_numeral` refusal can first appear when a run grows. With the prefix "x", 29 roman pages are accepted and 30 are refused, and with "l" it's 39 and 40. It also looks only at the whole citation, so the prefix "A-i" is accepted, and "A-iiii" leads to its page iii, even in a book that has the prefix "A-" too.

### What was tried
All of it went through callers that add the package as README.md says.
- A caller that exports the package's calls was built as JavaScript and as Wasm. In each, 6,000 generated books and 275,000 references agreed with a new model, as did all 3999 numerals in both directions. Counts and references went past 2^32, and references past 2^53 and 2^64. Prefixes included a byte-order mark, a newline, Hebrew, Chinese and full-width digits.
- Those references were also followed in books that had been sliced, reversed, shuffled, joined to themselves or stripped of blanks. In a native program, changing one entry's prefix by hand changed no other entry, and no copy of the book.
- Numbering a million pages and following a reference took at most 0.6 s in JavaScript and 0.35 s in Wasm, with a million runs or a prefix of 100 KB. Natively, a million pages took 31 to 33 MB, in one, two or a thousand runs.
- The ticket's cases 1 to 3 gave the right answers from Python. Libraries for C and Rust built, but weren't run.
- A caller with `must not panic` and `must terminate` was proved and released. Its generated runs and entries passed, and `stet prove deps` passed there. The package's own `stet release` passed in a copy.
- Callers were compared before and after prefixes, with runs in patterns, tables, arrays, logs and failures. Only the changes listed above differed. Runs built from a caller's own CSV rows were numbered correctly.
- A caller of the version without plates (f48208d) got the same answers from `==`, `!=`, `has` and a set of numbers, as README.md promises.
