// Follows UPGRADING.md's advice to a user of the version without prefixes.
import folios { Folio, Run }

const preface = Run { pages: 2, style: :roman }

test "a pattern with the old fields matches once it ends with two dots" {
  expect preface
    is Run { pages: 2, style: :roman, restarts: false, opens_on_recto: false, kind: :ordinary, .. }
  expect folios.assign([preface])[1]
    is Folio { run: 0, number: some(2), style: some(:roman), kind: :printed, .. }
}

// This stands for a function that asked for `T: Plain`, and called `copy_from`.
fn overwrite<T: Copy + Owned>(edit items: [T], others: [T]) {
  for i, edit item in items { item = others[i] }
}

test "runs and entries are Copy and Owned, and can be copied in a loop" {
  appendix = Run { ..preface, prefix: "A-" }
  var runs: List<Run> = [preface], book = folios.assign(runs)
  overwrite(edit runs, [appendix])
  overwrite(edit book, folios.assign([appendix]))
  expect runs == [appendix] and book == folios.assign(runs)
}

test "a log puts quotes around each run and entry, and other texts don't" {
  folio = folios.assign([preface])[0]
  line: LogLine = "saw {preface} and {[folio]}"
  expect Str(line) == `saw "` + "{preface}" + `" and ["` + "{folio}" + `"]`
  expect not "saw {preface} and {[folio]}".contains(`"`)
}
