// How runs and entries are saved, and how they look in a text.

part of folios

// A format refuses a type that has its own text, as these do below, unless the type names that
// format. Users keep what they've saved, so a new field needs a default.
Run is Json, Bytes
Folio is Json, Bytes

// Another package can't print a record that holds text, unless it's Shown. So these print a run and
// an entry by their fields, as Stet would, and leave out a prefix that isn't there.
Run is Shown {
  fn text(self) -> Text {
    prefix = if @prefix.is_empty() { "" } else { ", prefix: {quoted(@prefix)}" }
    options = "restarts: {@restarts}, opens_on_recto: {@opens_on_recto}, kind: {@kind}"
    "Run \{ pages: {@pages}, style: {@style}, {options}{prefix} }"
  }
}

Folio is Shown {
  fn text(self) -> Text {
    number = if @number is some(counted) { "some({counted})" } else { "none" }
    prefix = if @prefix is some(text) { ", prefix: some({quoted(text.value)})" } else { "" }
    style = if @style is some(chosen) { "some({chosen})" } else { "none" }
    "Folio \{ run: {@run}, number: {number}{prefix}, style: {style}, kind: {@kind} }"
  }
}

// Returns the text as Stet shows it in a record, quoted and escaped. Stet does that only to a text
// that's inside another value, so this shows a list of one, and takes off the brackets.
fn quoted(text: Str) -> Text { "{[text]}".trim_prefix("[").trim_suffix("]") }
