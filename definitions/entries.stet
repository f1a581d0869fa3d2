// What the claims ask of a book's entries, given the runs that it was numbered from.

part of folios

// ## Each run gets its pages

// Each run has as many entries as it has pages, apart from blanks.
spec fn has_every_page(folios: [Folio], runs: [Run]) -> Bool {
  every index, run in runs {
    folios.count(folio => folio.run == index and folio.kind != :blank) == run.pages
  }
}

// Each entry belongs to one of the runs, and the runs come in the order that they were given.
spec fn is_in_order(folios: [Folio], runs: [Run]) -> Bool {
  (every folio in folios { folio.run < runs.size })
    and every at in 1..folios.size { folios[at - 1].run <= folios[at].run }
}

// Each entry but a plate has the style of its run.
spec fn has_right_styles(folios: [Folio], runs: [Run]) -> Bool {
  every folio in folios {
    folio.run < runs.size and (folio.kind == :plate or folio.style == runs[folio.run].style)
  }
}

// A page is blind just if it's in a blind run, or is the first of a blind opener. A run of
// plates has nothing but plates, and no other run has any.
spec fn has_right_kinds(folios: [Folio], runs: [Run]) -> Bool {
  every at, folio in folios {
    runs.get(folio.run) is some(run) and match folio.kind {
      :printed => run.kind == :ordinary
        or (run.kind == :blind_opener and opened_run(folios, runs, at) is none)
      :blind => run.kind == :blind
        or (run.kind == :blind_opener and opened_run(folios, runs, at) is not none)
      :blank => run.kind != :plates
      :plate => run.kind == :plates
    }
  }
}

// Each entry has the prefix of its run. It's none for a plate, or if the run's is empty.
spec fn has_right_prefixes(folios: [Folio], runs: [Run]) -> Bool {
  every folio in folios {
    runs.get(folio.run) is some(run)
      and (folio.prefix is none) == (folio.kind == :plate or run.prefix.is_empty())
      and (folio.kind == :plate or prefix_of(folio) == run.prefix.bytes)
  }
}

// No page's prefix and numeral run together into a false numeral.
spec fn cites_no_false_numeral(folios: [Folio]) -> Bool {
  every folio in folios {
    if folio.kind != :blank and folio.style == :roman and folio.number is some(number) {
      not is_false_numeral(prefix_of(folio) + roman.numeral(number))
    }
  }
}

// ## Counting

// The book's first counted page is 1, and so is that of a run that restarts. Any other adds exactly
// one to the counted page before it.
spec fn counts_up(folios: [Folio], runs: [Run]) -> Bool {
  every at, folio in folios {
    starts_over = opened_run(folios, runs, at) is some(run) and run.restarts
    if folio.number is some(number) {
      number == if starts_over { 1 } else { last_counted(folios[..at]) + 1 }
    }
  }
}

// The number of the last of these entries that has one, or else 0.
internal spec fn last_counted(folios: [Folio]) -> Int {
  last = folios.last() else return 0
  last.number else last_counted(folios[..folios.size - 1])
}

// ## Sides

// A run that has to open on a recto does.
spec fn opens_on_rectos(folios: [Folio], runs: [Run]) -> Bool {
  every at in 0..folios.size {
    if opened_run(folios, runs, at) is some(run) and needs_recto(run) { at % 2 == 0 }
  }
}

// A blank is always a verso, and faces the first page of a run that has to open on a recto.
spec fn needs_every_blank(folios: [Folio], runs: [Run]) -> Bool {
  every at, folio in folios {
    if folio.kind == :blank {
      at % 2 == 1
        and folios[at - 1].run == folio.run
        and opened_run(folios, runs, at + 1) is some(run)
        and needs_recto(run)
    }
  }
}

// The other side of a plate is always a plate.
spec fn plates_are_leaves(folios: [Folio]) -> Bool {
  every at, folio in folios {
    if folio.kind == :plate {
      folios.get(if at % 2 == 0 { at + 1 } else { at - 1 }) is some(other) and other.kind == :plate
    }
  }
}

// The run whose first page is at this position, if there is one.
spec fn opened_run(folios: [Folio], runs: [Run], at: Int) -> Run? {
  folio = try folios.get(at)
  if at > 0 and folios[at - 1].run == folio.run { none } else { runs.get(folio.run) }
}
