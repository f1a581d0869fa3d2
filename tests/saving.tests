// Saves and loads runs and entries as a user's program does, in a record of its own.
import bytes { Bytes }
import codec
import folios { Folio, Run }
import json { Json }

data Job { runs: List<Run> = [], book: List<Folio> = [] }
Job is Json, Bytes

fn numbered(runs: [Run]) -> Job { Job { runs, book: folios.assign(runs) } }

type Format = json | binary

fn reloaded(job: Job, format: Format) -> Job? {
  match format {
    :json => json.try_decode<Job>(json.encode(job))
    :binary => bytes.try_decode<Job>(bytes.encode(job))
  }
}

fn printed(saved: Str) -> List<Text> {
  folios.assign(json.decode<Job>(saved).runs).map(folio => folio.printed())
}

test "runs load from JSON, with a prefix or without" {
  expect printed(`{"runs":[{"pages":3,"style":"roman"}]}`) == ["i", "ii", "iii"]
  expect printed(`{"runs":[{"pages":2,"style":"arabic","prefix":"A-"}]}`) == ["A-1", "A-2"]
}

test "a prefix is saved as a field named prefix" {
  saved = json.parse(json.encode(numbered([Run { pages: 1, style: :arabic, prefix: "A-" }])))
  expect saved.at(each("runs", "book")).item(0).at("prefix").text() == "A-"
}

test "a book with prefixes loads back equal, and its references still lead to their pages" {
  appendix = Run { pages: 3, style: :arabic, prefix: "A-", restarts: true, opens_on_recto: true }
  job = numbered([
    Run { pages: 3, style: :arabic },
    appendix,
    Run { pages: 2, style: :arabic, kind: :plates },
    Run { ..appendix, pages: 2, prefix: "B-", kind: :blind_opener },
  ])

  loaded = reloaded(job, each(Format.all)) else panic("the job didn't load")
  expect loaded == job and loaded.book.size == 12
  expect folios.follow(loaded.book, "A-2") == :page(5)
  expect folios.follow(loaded.book, "B-1") == :page(10)
  expect folios.follow(loaded.book, "2") == :page(1)
  expect folios.follow(loaded.book, "A-4") == :blank
  expect folios.follow(loaded.book, "C-1") == :not_a_folio
}

test "a prefix loads back exactly, even if it has to be escaped" {
  job = numbered([Run { pages: 1, style: :arabic, prefix: each(`a"b`, "a\nb", `a\`, "§ ") }])
  expect reloaded(job, each(Format.all)) == job
}

const old_runs: List<Run> = [
  Run { pages: 1, style: :roman },
  Run { pages: 2, style: :arabic, kind: :plates },
  Run { pages: 1, style: :arabic, kind: :blind, restarts: true },
]

test "entries that were saved as JSON before there were prefixes still load" {
  saved = `{"book":[{"run":0,"number":1,"style":"roman","kind":"printed"},`
    + `{"run":0,"number":2,"style":"roman","kind":"blank"},`
    + `{"run":1,"kind":"plate"},{"run":1,"kind":"plate"},`
    + `{"run":2,"number":1,"style":"arabic","kind":"blind"}]}`
  expect json.decode<Job>(saved).book == folios.assign(old_runs)
}

test "runs and entries that were saved as bytes before there were prefixes still load" {
  hex = "82ac4b09f7a504503b0764766be6d2c0de4a0001c01544c0ae730002c01544c002dd01e0e0c002dd01e0e0c0"
    + "d5930201c087b4a305503b2f3e2cbee6d2e2d3c062310100c0154400c0e3f00200c087b400c0d5930100c087b401"
  saved = codec.from_hex(hex) else panic("the saved bytes are in hex")
  expect bytes.try_decode<Job>(saved) == numbered(old_runs)
}

test "an entry that couldn't be built by hand fails to load, and doesn't stop the program" {
  entry = each(
    `{"run":0,"number":0,"style":"roman","kind":"printed"}`,
    `{"run":0,"number":4000,"style":"roman","kind":"printed"}`,
    `{"run":0,"number":3,"style":"roman","kind":"plate"}`,
    `{"run":0,"kind":"plate","prefix":"A-"}`,
  )

  expect json.decode<Job>(`{"book":[` + entry + "]}") fails json.Error { .. }
}
