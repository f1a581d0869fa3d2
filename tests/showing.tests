// Puts runs and entries in texts.
import folios { Folio, PageKind, Run, RunKind, Style, assign }
import ./books { appendix, arabic, chapter, manual, plate }

test "a run or an entry is shown by its fields, with its prefix only if it has one" {
  expect "{chapter(2)}"
    == `Run { pages: 2, style: arabic, restarts: false, opens_on_recto: true, kind: ordinary }`
  expect "{appendix("A-", 2)}".ends_with(`opens_on_recto: true, kind: ordinary, prefix: "A-" }`)

  book = assign(manual)
  expect "{book[3]}" == `Folio { run: 0, number: some(4), style: some(arabic), kind: blank }`
  expect "{book[4]}"
    == `Folio { run: 1, number: some(1), prefix: some("A-"), style: some(arabic), kind: printed }`
  expect "{[plate(2)]}" == `[Folio { run: 2, number: none, style: none, kind: plate }]`
}

test "a prefix is escaped when a run or an entry is shown, but not on its page" {
  (prefix, escaped) = each((`a"b`, `"a\"b"`), ("a\nb", `"a\nb"`), (`a\`, `"a\\"`), ("§ ", `"§ "`))
  run = Run { ..arabic(1), prefix }
  folio = assign([run])[0]
  expect "{run}".ends_with("kind: ordinary, prefix: {escaped} }")
  expect "{folio}".contains("prefix: some({escaped}), style")
  expect folio.printed() == "{prefix}1" and folio.citation() == "{prefix}1"
}

// Records of a user's own with the same fields, which Stet shows by itself.
data OwnRun {
  pages: Int,
  style: Style,
  restarts: Bool,
  opens_on_recto: Bool,
  kind: RunKind,
  prefix: Text,
}

data OwnFolio { run: Size, number: Int?, prefix: Frozen<Text>?, style: Style?, kind: PageKind }

test "any run is shown as a user's own record is, less a prefix that isn't there" (shown: Run) {
  Run { pages, style, restarts, opens_on_recto, kind, prefix } = shown
  own = "{OwnRun { pages, style, restarts, opens_on_recto, kind, prefix }}"
  expect "Own{shown}" == if prefix == "" { own.replace(`, prefix: ""`, "") } else { own }
}

test "any entry is shown as a user's own record is, less a prefix that isn't there" (shown: Folio) {
  Folio { run, number, prefix, style, kind } = shown
  own = "{OwnFolio { run, number, prefix, style, kind }}"
  expect "Own{shown}" == if prefix is none { own.replace(", prefix: none", "") } else { own }
}
