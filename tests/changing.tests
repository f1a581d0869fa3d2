// Changes a book in ways that must leave its pages' numbers and sides alone.
import folios { Folio, Run, RunKind, assign }
import ./books { plate, plates }
import ./drawing { FewPages, Part, Prefix, prefixed_runs, short_run }

test "giving runs prefixes changes nothing else about their pages" (parts: [(Part, Prefix); 8]) {
  expect assign(prefixed_runs(parts)).map(folio => Folio { ..folio, prefix: none })
    == assign(parts.map(((part, _)) => short_run(part)))
}

test "making pages blind changes nothing else about them" (parts: [Part; 8]) {
  runs = parts.map(short_run)
  shown = runs.map(run => if run.kind == :plates { run } else { Run { ..run, kind: :ordinary } })
  unhidden = assign(runs)
    .map(folio => if folio.kind == :blind { Folio { ..folio, kind: :printed } } else { folio })
  expect unhidden == assign(shown)
}

// Puts plates into a book's runs before the entry at `place`, splitting a run if that's inside one.
fn bind_in(runs: [Run], place: Int, inset: Run) -> List<Run> {
  book = assign(runs)
  index = book.get(place)?.run else runs.size
  done = book[..place].count(folio => folio.run == index)
  if done == 0 { return runs[..index] + [inset] + runs[index..] }

  run = runs[index]
  kind: RunKind = if run.kind == :blind_opener { :ordinary } else { run.kind }
  tail = Run { pages: run.pages - done, style: run.style, kind }
  runs[..index] + [Run { ..run, pages: done }, inset, tail] + runs[index + 1..]
}

test "plates after any verso change nothing about the other pages" (
  parts: [Part; 5],
  leaves: FewPages,
) {
  runs = parts.map(short_run)
  pages = assign(runs).map(folio => Folio { ..folio, run: 0 })
  for place in 0..=pages.size by 2 {
    bound = assign(bind_in(runs, place, plates(leaves * 2))).map(folio => Folio { ..folio, run: 0 })
    expect bound == pages[..place] + List.filled(leaves * 2, plate(0)) + pages[place..]
  }
}
