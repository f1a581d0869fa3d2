# Upgrading
This page is for a program that used an earlier version of the package. Plates were added first and prefixes later, so if your version had neither, read both sections.

## If you used the version without prefixes
Your runs need no change, and the runs and entries that you saved as JSON or in the binary format still load, unless the entries are from before there were plates. The compiler points out each of these:
- A `match` on a `Refusal` needs an arm for `:false_numeral`.
- A pattern that lists every field of a `Run` or a `Folio` now lacks `prefix`. End it with `..`, as in `Run { pages, style, restarts, opens_on_recto, kind, .. }` or `Folio { run, number, style, kind, .. }`.
- Neither a `Run` nor a `Folio` is `Plain` any more, and nor is a record of yours that holds one. In a function of your own, write `T: Copy + Owned` in place of `T: Plain`. In place of a call that needs plain items, such as `copy_from`, assign the items in a loop, as in `for i, edit run in runs { run = others[i] }`.
- Formats other than those two no longer take a run or an entry, though CSV, XML and the columns of an SQL row used to. "Saving and loading" in README.md says what to write instead.

One change comes with no warning. A log, such as `Log.line("{run}")`, now puts quotes around each run and each entry, even in a list, so check anything that reads your logs. `Console.print` and ordinary texts add none.

## If you used the version without plates
Your runs need no change, and get the same folios and refusals. The compiler points out each of these:
- `folio.is_blank` is gone. Write `folio.kind == :blank`, or `kind: :blank` in a `Folio` that you build. If you used `not folio.is_blank` to mean that a page prints, write `folio.kind == :printed`.
- `folio.number` and `folio.style` are optional, since a plate has neither. Comparing them with `==` works as before. For anything else, unwrap them, as in `if folio.number is some(number)`.
- A `match` on a `Refusal` needs arms for `:odd_plates` and `:restarting_plates`.

Once a book has blind pages or plates, an empty `printed()` no longer means a blank, so look at the `kind`.

Runs that you saved with that version still load, but its entries don't carry over, so number the runs again. In the binary format, they fail to load. In JSON, `json.decode` skips `is_blank`, so a blank would silently load as a printed page. `json.decode_strict` refuses them.
