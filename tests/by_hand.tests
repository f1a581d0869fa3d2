// Builds and changes entries by hand, on both sides of each of their limits.
import folios { Folio, PageKind, Run, Style, assign }
import sim
import tasks
import ./books { chapter, plate }

// Makes a folio, and returns whether that panicked. Nothing prints it, so only its type can object.
fn panics(make: concurrent fn() -> Folio) -> Bool {
  sim.allow_panics(1)
  _ = tasks.isolated(make) catch stop { return stop.reason == :panic }
  false
}

test "a folio that's built by hand panics if its number is below 1" {
  style = each(Style.all)
  number = each(0, -1, Int.min_value())
  kind = each(PageKind.all)
  expect panics(() => Folio { run: 0, style, number, kind })
}

test "a folio that's built by hand panics if it would need a numeral above 3999" {
  number = each(4000, 4001, Int.max_value())
  kind = each(PageKind.printed, PageKind.blind)
  expect panics(() => Folio { run: 0, style: :roman, number, kind })
}

test "a folio that's built by hand has a number and a style just if it isn't a plate" {
  kind = each(PageKind.all)
  style: Style? = each(none, some(Style.arabic))
  number: Int? = each(none, some(1))
  is_valid = if kind == :plate {
    style is none and number is none
  } else {
    style is not none and number is not none
  }

  expect panics(() => Folio { run: 0, style, number, kind }) == not is_valid
}

test "a plate that's built by hand panics if it has a prefix" {
  expect panics(() => Folio { ..plate(0), prefix: Frozen.of("P-") })
}

fn unblanked(take folio: Folio) -> Folio {
  var shown = folio
  shown.kind = :printed
  shown
}

test "a folio panics if a change to a field would make it print a numeral above 3999" {
  expect not panics(() => unblanked(Folio { run: 0, style: :roman, number: 3999, kind: :blank }))
  blank = assign([Run { pages: 3999, style: :roman }, chapter(1)])[3999]
  expect panics(() => unblanked(blank))
}

test "any other folio can be built by hand, and printed" {
  expect Folio { run: 0, style: :roman, number: 1 }.printed() == "i"
  expect Folio { run: 0, style: :roman, number: 3999 }.printed() == "mmmcmxcix"
  expect Folio { run: 0, style: :arabic, number: 1 }.printed() == "1"
  expect Folio { run: 0, style: :arabic, number: 4000 }.printed() == "4000"
  expect Folio { run: 0, style: :arabic, number: Int.max_value() }.printed()
    == "9223372036854775807"

  number = each(1, 4000, Int.max_value())
  expect Folio { run: 0, style: each(Style.all), number, kind: :blank }.printed() == ""
}
