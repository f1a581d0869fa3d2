// Makes runs from generated values. Every run is drawn as a length and its Options, and a test
// chooses the type of the length to suit the limit that it aims at.
import folios { Run, RunKind, Style }

// All that a run has, apart from its pages and its prefix.
pub data Options { style: Style, restarts: Bool, opens_on_recto: Bool, kind: RunKind }

pub fn Options.run(self, pages: Int) -> Run {
  Run { pages, style: @style, restarts: @restarts, opens_on_recto: @opens_on_recto, kind: @kind }
}

pub type FewPages = Int where 1 <= it <= 4
pub type Part = (FewPages, Options)

// A short run that's never refused, so that a book of them has many plates, blanks and restarts.
pub fn short_run(part: Part) -> Run {
  (length, options) = part
  run = options.run(length)
  if run.kind == :plates { Run { ..run, pages: length * 2, restarts: false } } else { run }
}

// Some of these begin others, and some look like part of a number. None makes a false numeral in a
// short book.
pub table Prefix | text: Str {
  empty          | ""
  letter         | "A"
  dashed         | "A-"
  numbered       | "A-1"
  digit          | "1"
  zero           | "0"
  hundred        | "c"
  section        | "§ "
}

pub fn prefixed_runs(parts: [(Part, Prefix)]) -> List<Run> {
  parts.map(((part, prefix)) => Run { ..short_run(part), prefix: prefix.text })
}
