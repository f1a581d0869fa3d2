// Saves and loads runs and entries as a user's program does, in a record of its own.
import bytes { Bytes }
import codec
import folios { Folio, PageKind, Run, RunKind, Style }
import json { Json }

data Job { runs: List<Run> = [], book: List<Folio> = [] }
Job is Json, Bytes

fn numbered(runs: [Run]) -> Job { Job { runs, book: folios.assign(runs) } }

type Format = json | binary

// Saves a Job, or a record of another program's, and loads it as a Job.
fn loaded_from<T: Json + Bytes<bytes.Anywhere>>(saved: T, format: Format) -> Job? {
  match format {
    :json => json.try_decode<Job>(json.encode(saved))
    :binary => bytes.try_decode<Job>(bytes.encode(saved))
  }
}

fn printed(saved: Str) -> List<Text> {
  folios.assign(json.decode<Job>(saved).runs).map(folio => folio.printed())
}

// ## Saving and loading back

test "runs load from JSON, with a prefix or without" {
  expect printed(`{"runs":[{"pages":3,"style":"roman"}]}`) == ["i", "ii", "iii"]
  expect printed(`{"runs":[{"pages":2,"style":"arabic","prefix":"A-"}]}`) == ["A-1", "A-2"]
}

test "runs that would be refused still load" {
  job = json.decode<Job>(`{"runs":[{"pages":3,"style":"arabic","kind":"plates"}]}`)
  expect folios.assign(job.runs) fails :odd_plates(0)
}

test "without a prefix, a run is saved with an empty one, and an entry with no such field" {
  run = Run { pages: 1, style: :roman }
  expect json.encode(run)
    == `{"pages":1,"style":"roman","restarts":false,"opens_on_recto":false,`
      + `"kind":"ordinary","prefix":""}`
  expect json.encode(folios.assign([run])[0])
    == `{"run":0,"number":1,"style":"roman","kind":"printed"}`
}

test "a prefix is saved as a field named prefix" {
  saved = json.parse(json.encode(numbered([Run { pages: 1, style: :arabic, prefix: "A-" }])))
  expect saved.at(each("runs", "book")).item(0).at("prefix").text() == "A-"
}

test "a book with prefixes loads back equal, and its references still lead to their pages" {
  appendix = Run { pages: 3, style: :arabic, prefix: "A-", restarts: true, opens_on_recto: true }
  job = numbered([
    Run { pages: 3, style: :arabic },
    appendix,
    Run { pages: 2, style: :arabic, kind: :plates },
    Run { ..appendix, pages: 2, prefix: "B-", kind: :blind_opener },
  ])

  loaded = loaded_from(job, each(Format.all)) else panic("the job didn't load")
  expect loaded == job and loaded.book.size == 12
  expect folios.follow(loaded.book, "A-2") == :page(5)
  expect folios.follow(loaded.book, "B-1") == :page(10)
  expect folios.follow(loaded.book, "2") == :page(1)
  expect folios.follow(loaded.book, "A-4") == :blank
  expect folios.follow(loaded.book, "C-1") == :not_a_folio
}

test "a prefix loads back exactly, even if it has to be escaped" {
  job = numbered([Run { pages: 1, style: :arabic, prefix: each(`a"b`, "a\nb", `a\`, "§ ") }])
  expect loaded_from(job, each(Format.all)) == job
}

test "any runs and entries load back equal" (job: Job) {
  for format in Format.all { expect loaded_from(job, format) == job }
}

// ## What was saved before there were prefixes

const old_runs: List<Run> = [
  Run { pages: 1, style: :roman },
  Run { pages: 2, style: :arabic, kind: :plates },
  Run { pages: 1, style: :arabic, kind: :blind, restarts: true },
]

test "entries that were saved as JSON before there were prefixes still load" {
  saved = `{"book":[{"run":0,"number":1,"style":"roman","kind":"printed"},`
    + `{"run":0,"number":2,"style":"roman","kind":"blank"},`
    + `{"run":1,"kind":"plate"},{"run":1,"kind":"plate"},`
    + `{"run":2,"number":1,"style":"arabic","kind":"blind"}]}`
  expect json.decode<Job>(saved).book == folios.assign(old_runs)
}

test "runs and entries that were saved as bytes before there were prefixes still load" {
  hex = "82ac4b09f7a504503b0764766be6d2c0de4a0001c01544c0ae730002c01544c002dd01e0e0c002dd01e0e0c0"
    + "d5930201c087b4a305503b2f3e2cbee6d2e2d3c062310100c0154400c0e3f00200c087b400c0d5930100c087b401"
  saved = codec.from_hex(hex) else panic("the saved bytes are in hex")
  expect bytes.try_decode<Job>(saved) == numbered(old_runs)
}

// These have the fields that a run and an entry had before there were prefixes.
data OldRun { pages: Int, style: Style, restarts: Bool, opens_on_recto: Bool, kind: RunKind }
data OldFolio { run: Size, number: Int?, style: Style?, kind: PageKind }
data OldJob is Json, Bytes { runs: List<OldRun>, book: List<OldFolio> }

test "any job that was saved before there were prefixes loads the same, and has none" (job: Job) {
  before = OldJob {
    runs: job.runs.map(run => OldRun {
      pages: run.pages,
      style: run.style,
      restarts: run.restarts,
      opens_on_recto: run.opens_on_recto,
      kind: run.kind,
    }),
    book: job.book.map(folio => OldFolio {
      run: folio.run,
      number: folio.number,
      style: folio.style,
      kind: folio.kind,
    }),
  }

  expected = Job {
    runs: job.runs.map(run => Run { ..run, prefix: "" }),
    book: job.book.map(folio => Folio { ..folio, prefix: none }),
  }

  for format in Format.all { expect loaded_from(before, format) == expected }
}

// ## Damaged entries

test "an entry that couldn't be built by hand fails to load, and doesn't stop the program" {
  entry = each(
    `{"run":0,"number":0,"style":"roman","kind":"printed"}`,
    `{"run":0,"number":4000,"style":"roman","kind":"printed"}`,
    `{"run":0,"number":3,"style":"roman","kind":"plate"}`,
    `{"run":0,"kind":"plate","prefix":"A-"}`,
  )

  expect json.decode<Job>(`{"book":[` + entry + "]}") fails json.Error { .. }
}

// This has an entry's fields and none of its rules, as a damaged file might.
data LooseFolio { run: Int, number: Int?, prefix: Text?, style: Style?, kind: PageKind }
data LooseJob is Json, Bytes { book: List<LooseFolio> }

test "an entry loads just if it could be built by hand" {
  run = each(-1, 0)
  number: Int? = each(none, some(0), some(1), some(3999), some(4000))
  prefix: Text? = each(none, some("A-"))
  style: Style? = each(none, some(Style.roman), some(Style.arabic))
  kind = each(PageKind.all)
  can_be_built = run >= 0
    and if kind == :plate {
      number is none and prefix is none and style is none
    } else {
      lacks_numeral = number == 4000 and style == :roman and kind != :blank
      number is not none and number != 0 and style is not none and not lacks_numeral
    }

  saved = LooseJob { book: [LooseFolio { run, number, prefix, style, kind }] }
  for format in Format.all {
    expect (loaded_from(saved, format) is not none) == can_be_built
  }
}
