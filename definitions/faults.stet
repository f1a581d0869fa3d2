// What the claims mean by a run that's at fault.

part of folios

// The run at this index can't be numbered, and all those before it can.
spec fn is_first_at_fault(runs: [Run], index: Int) -> Bool {
  0 <= index < runs.size
    and not can_number(runs, index)
    and every earlier in 0..index { can_number(runs, earlier) }
}

// A run has to be well formed, and needs a numeral if it's roman. It has to end within the longest
// book, and give no page a false numeral.
spec fn can_number(runs: [Run], index: Int) -> Bool {
  runs.get(index) is some(run)
    and is_well_formed(run)
    and not lacks_numeral(runs, index)
    and page_count(runs[..index + 1]) <= 1_000_000
    and not run_would_cite_false_numeral(runs, index)
}

// Nothing is wrong with the run by itself.
spec fn is_well_formed(run: Run) -> Bool {
  run.pages >= 1 and not has_odd_plates(run) and not restarts_plates(run)
}

spec fn has_odd_plates(run: Run) -> Bool { run.kind == :plates and run.pages % 2 != 0 }
spec fn restarts_plates(run: Run) -> Bool { run.kind == :plates and run.restarts }

// The run at this index is numbered in roman, and would end on a page that has no numeral.
spec fn lacks_numeral(runs: [Run], index: Int) -> Bool {
  runs.get(index) is some(run)
    and run.kind != :plates
    and run.style == :roman
    and last_number(runs[..index + 1]) > 3999
}

// The run at this index is numbered in roman, and its prefix would give a page a false numeral.
// This looks at the runs alone, and `cites_no_false_numeral` looks at the entries that they get.
spec fn run_would_cite_false_numeral(runs: [Run], index: Int) -> Bool {
  runs.get(index) is some(run) and run.kind != :plates and run.style == :roman and {
    last = last_number(runs[..index + 1])
    any number in last - run.pages + 1..=last {
      is_false_numeral(run.prefix.bytes + roman.numeral(number))
    }
  }
}
