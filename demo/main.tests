import system { FakeLog, FakeStdout }

test "the demo numbers its book and follows its cross-references" {
  var stdout = FakeStdout.new()
  code = with Console = edit stdout, Log = FakeLog.new() { main() }
  expect code == 0
  expect stdout.out.utf8_lossy().lines() == [
    "Title pages  i ii iii (blank)",
    "Preface      v vi vii (blank)",
    "Chapter One  1 2 3 4 5 (blank)",
    "Chapter Two  7 8 9",
    "Appendix     10 11",
    "",
    "see page vi: physical page 6, in Preface",
    "see page xii: the book has no such page",
    "see page iiii: that isn't a roman numeral",
  ]
}
