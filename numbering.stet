// Numbers a book's pages, one run at a time.

part of folios

// Returns an entry for each physical page of the book, in order. The first is a recto, and so is
// each one at an even index.
pub fn assign(runs: [Run]) -> List<Folio> fails Refusal {
  // The claims and their definitions write 1_000_000 and 3999, and not `max_pages` and
  // `roman.largest`. So a slip in either constant fails a proof, and doesn't just move the limit.

  // No page count stops the program, or gets a book past the limit.
  claim never panics
  claim if succeeds { result.size <= 1_000_000 }

  // A book is refused just if one of its runs is at fault.
  claim succeeds == every index in 0..runs.size { can_number(runs, index) }

  // A refusal names the first such run. Its reason applies to that run, and no earlier reason does.
  claim if fails :no_pages(index) { is_first_at_fault(runs, index) and runs[index].pages < 1 }
  claim if fails :odd_plates(index) {
    is_first_at_fault(runs, index) and runs[index].pages >= 1 and has_odd_plates(runs[index])
  }

  claim if fails :restarting_plates(index) {
    is_first_at_fault(runs, index)
      and runs[index].pages >= 1
      and not has_odd_plates(runs[index])
      and restarts_plates(runs[index])
  }

  claim if fails :too_large_for_roman(index) {
    is_first_at_fault(runs, index) and is_well_formed(runs[index]) and lacks_numeral(runs, index)
  }

  claim if fails :too_long(index) {
    is_first_at_fault(runs, index)
      and is_well_formed(runs[index])
      and not lacks_numeral(runs, index)
      and page_count(runs[..index + 1]) > 1_000_000
  }

  claim if fails :false_numeral(index) {
    is_first_at_fault(runs, index)
      and is_well_formed(runs[index])
      and not lacks_numeral(runs, index)
      and page_count(runs[..index + 1]) <= 1_000_000
      and run_would_cite_false_numeral(runs, index)
      and not runs[index].prefix.is_empty()
  }

  // No page is lost, added or moved.
  claim if succeeds { result.size == page_count(runs) }
  claim if succeeds { has_every_page(result, runs) and is_in_order(result, runs) }

  // Each page is what its run asked for, and no citation is a false numeral.
  claim if succeeds {
    has_right_styles(result, runs) and has_right_kinds(result, runs)
  }

  claim if succeeds {
    has_right_prefixes(result, runs) and cites_no_false_numeral(result)
  }

  // Numbers go up by one, except at a restart.
  claim if succeeds { counts_up(result, runs) }

  // Pages fall on the right sides, with no more blanks than that takes.
  claim if succeeds {
    opens_on_rectos(result, runs) and needs_every_blank(result, runs)
  }

  claim if succeeds { plates_are_leaves(result) }

  // Each number and kind follows from the runs alone, which lets proved.stet compare two books.
  claim if succeeds { last_counted(result) == last_number(runs) }
  claim if succeeds {
    every at, folio in result { folio.number == number_at(runs, at) }
  }

  claim if succeeds {
    every at, folio in result { folio.kind == kind_at(runs, at) }
  }

  var folios = List<Folio>(), counted = 0
  for index, run in runs {
    // The pages made so far never pass the limit, even in a book that's then refused.
    invariant folios.size <= max_pages
    invariant folios.size == page_count(runs[..index])
    invariant 0 <= counted <= folios.size
    invariant counted == last_number(runs[..index]) and counted == last_counted(folios)
    invariant if folios.last() is some(last) {
      last.run == index - 1
        and last.kind != :blank
        and if last.kind == :plate { folios.size % 2 == 0 }
    } else {
      index == 0
    }

    invariant every folio in folios { folio.run < index }
    invariant has_every_page(folios, runs[..index])

    blanks = if run.opens_on_recto or run.kind == :plates { folios.size % 2 } else { 0 }
    first_number = if run.restarts { 1 } else { counted + blanks + 1 }

    // A run answers for the blank that it needs, so that comes out of its room.
    check_run(run, index, first_number, room: max_pages - folios.size - blanks)

    if blanks == 1 {
      counted += 1
      add_blank(edit folios, counted)
    }

    spec before = folios
    if run.kind == :plates {
      add_plates(edit folios, run, index)
    } else {
      add_counted_pages(edit folios, run, index, first_number)
      counted = first_number + run.pages - 1
    }

    // The run's own pages are just the new entries. This spares `has_every_page` a long search.
    spec added = folios[before.size..]
    prove every folio in added { folio.run == index and folio.kind != :blank }
  }

  folios
}

// The steps below, and `check_run`, are inline because calling them made a book of many short runs
// up to 40% slower to number.

// Adds a blank verso, which belongs to the same run as the page on its other side. Plates end on a
// verso, so that page is never one of them.
inline fn add_blank(edit folios: List<Folio>, number: PageNumber) {
  require folios.last() is some(last) and last.kind != :plate

  recto = folios[folios.size - 1]
  folios.push(Folio { ..recto, number, kind: :blank })
}

inline fn add_plates(edit folios: List<Folio>, run: Run, index: Size) {
  require 1 <= run.pages <= max_pages - folios.size

  // This loop takes a third of the time that `grow_by` does.
  folios.reserve(run.pages)
  for _ in 0..run.pages {
    folios.push(Folio { run: index, style: none, number: none, kind: :plate })
  }
}

inline fn add_counted_pages(
  edit folios: List<Folio>,
  run: Run,
  index: Size,
  first_number: PageNumber,
) {
  require run.kind != :plates and 1 <= run.pages <= max_pages - folios.size
  require first_number <= folios.size + 1
  require run.style == :arabic or first_number + run.pages - 1 <= roman.largest

  folios.reserve(run.pages)
  prefix = if run.prefix.is_empty() { none } else { some(Frozen.of(run.prefix)) }
  spec before = folios
  for page in 0..run.pages {
    invariant folios.size == before.size + page and folios[..before.size] == before
    invariant every done in 0..page {
      folio = folios[before.size + done]
      folio.run == index
        and folio.kind == page_kind(run.kind, done)
        and folio.prefix == prefix
        and folio.style == run.style
        and folio.number == first_number + done
    }

    kind = page_kind(run.kind, page)
    folios.push(Folio { run: index, style: run.style, number: first_number + page, prefix, kind })
  }
}

// Returns the kind of a run's page, where its first page is 0.
table page_kind(run: RunKind, page: Int) -> PageKind {
  :ordinary     | _ => :printed
  :blind        | _ => :blind
  :blind_opener | 0 => :blind
  :blind_opener | _ => :printed
  :plates       | _ => :plate
}
