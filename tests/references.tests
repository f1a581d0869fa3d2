// Follows references to their pages.
import folios { Folio, Run, assign, follow }
import ./books {
  appendix, arabic, chapter, illustrated_appendix, manual, plates, printed, real_book,
  roman_appendix, supplement, two_sections,
}

// ## The five answers

test "a citation leads back to its page, whether or not it prints" {
  book = assign(real_book)
  for (reference, at) in [("iii", 2), ("v", 4), ("1", 8), ("5", 16)] {
    expect follow(book, reference) == :page(at)
  }
}

test "a citation that several pages have is ambiguous, but a blank doesn't make it so" {
  runs: List<Run> = [arabic(3), Run { ..chapter(4), restarts: true }]
  book = assign(runs)
  expect follow(book, "2") == :ambiguous([1, 5])
  expect book[3] == Folio { run: 0, style: :arabic, number: 4, kind: :blank }
  expect follow(book, "4") == :page(7)

  third = Run { ..arabic(2), restarts: true, kind: :blind }
  expect follow(assign(runs + [third]), "2") == :ambiguous([1, 5, 9])
}

test "several blanks with one number are still called blank, and not ambiguous" {
  book =
    assign([arabic(3), Run { ..chapter(3), restarts: true }, Run { ..chapter(1), restarts: true }])
  expect book[each(3, 7)] is Folio { number: some(4), kind: :blank, .. }
  expect follow(book, "4") == :blank
  expect follow(book, "1") == :ambiguous([0, 4, 8])
}

test "a reference to a blank is called blank" {
  expect follow(assign(real_book), each("viii", "4")) == :blank
}

test "a folio that the book lacks is no such page, however many digits it has" {
  book = assign(real_book)
  expect follow(book, each("ix", "7", "8", "3999", "9223372036854775808")) == :no_such_page
  expect follow(book, "9".repeat(30)) == :no_such_page

  // This is 5 more than 2 to the 64th, so it would find page 5 if it wrapped.
  expect follow(book, "18446744073709551621") == :no_such_page
}

test "any other text isn't a folio" {
  book = assign(real_book)
  expect follow(book, each("iiii", "V", "05", "0", "+5", "5 ", "", "-5", " v", "5v", "1_0", "５"))
    == :not_a_folio
  expect follow(book, "9".repeat(30) + "x") == :not_a_folio
}

// ## What a reference never finds

test "a reference never finds a page in another style" {
  expect follow(assign([arabic(5)]), "v") == :no_such_page
  expect follow(assign([Run { pages: 5, style: :roman }]), "5") == :no_such_page
}

test "no reference finds a plate, or a page of an empty book" {
  expect follow(assign([plates(2)]), each("1", "i")) == :no_such_page
  expect follow([], each("1", "i")) == :no_such_page
}

test "no reference names a roman blank that's counted as 4000" {
  book = assign([Run { pages: 3999, style: :roman }, plates(2)])
  expect follow(book, "mmmcmxcix") == :page(3998)
  expect follow(book, "mmmm") == :not_a_folio
  expect follow(book, "4000") == :no_such_page
}

// ## Prefixes

test "a reference with a prefix gets the same answers as any other" {
  book = assign(manual)
  expect follow(book, "2") == :page(1)
  expect follow(book, "A-2") == :page(5)
  expect follow(book, "B-1") == :page(8)
  expect follow(book, each("4", "A-4")) == :blank
  expect follow(book, each("A-5", "B-3", "A-ii", "A-" + "9".repeat(30))) == :no_such_page
  expect follow(assign(two_sections), "§ 2") == :ambiguous([1, 3])
}

test "only one of the book's prefixes, exactly, can go directly before a folio" {
  expect follow(assign(manual), each("C-1", "a-1", "A1", "A-", "A-01", "A- 1", "A-B-1", "A-iiii"))
    == :not_a_folio
}

test "a reference never finds a page with another prefix" {
  book = assign(supplement)
  expect follow(book, "Sii") == :page(1)
  expect follow(book, "5") == :page(4)
  expect follow(book, each("ii", "3", "S5")) == :no_such_page
}

test "a folio needs no prefix, even if every page has one" {
  expect follow(assign(two_sections), each("2", "ii")) == :no_such_page
}

test "a prefix that only plates ask for isn't one of the book's" {
  book = assign(illustrated_appendix)
  expect follow(book, "A-3") == :page(4)
  expect follow(book, "P-1") == :not_a_folio
}

test "a citation leads back, whatever its prefix" (prefix: Text) {
  expect follow(assign([appendix(prefix, 2)]), prefix + "2") == :page(1)
}

// The prefix "A-" stops and comes back, and is then followed directly by another.
const changing_prefixes: List<Run> = [
  Run { ..arabic(2), prefix: "A-" },
  arabic(2),
  Run { ..arabic(2), prefix: "A-", restarts: true },
  Run { ..arabic(2), prefix: "B-" },
]

test "each page is matched by its own prefix, however often the prefix changes" {
  expect printed(changing_prefixes) == ["A-1", "A-2", "3", "4", "A-1", "A-2", "B-3", "B-4"]

  book = assign(changing_prefixes)
  expect follow(book, "A-2") == :ambiguous([1, 5])
  expect follow(book, "3") == :page(2)
  expect follow(book, "B-3") == :page(6)
  expect follow(book, each("A-3", "1")) == :no_such_page
}

test "in a part of a book, only that part's pages and prefixes count" {
  book = assign(changing_prefixes)
  expect follow(book[4..], "A-2") == :page(1)
  expect follow(book[4..], "3") == :no_such_page
  expect follow(book[..4], "B-3") == :not_a_folio
}

test "a prefix is found on both sides of some plates, and on the blank before them" {
  front = Run { pages: 3, style: :roman, prefix: "S" }
  runs = [front, plates(2), Run { ..front, pages: 2, kind: :blind_opener }]
  expect printed(runs) == ["Si", "Sii", "Siii", "", "", "", "", "Svi"]

  book = assign(runs)
  expect follow(book, "Siv") == :blank
  expect follow(book, "Sv") == :page(6)
  expect follow(book, "iv") == :no_such_page
}

// ## Prefixes that look like part of a number

test "pages that read alike are ambiguous, wherever their prefixes end" {
  expect follow(assign([arabic(12), appendix("1", 2)]), "11") == :ambiguous([10, 12])
  expect follow(assign([appendix("A-", 12), appendix("A-1", 2)]), "A-11") == :ambiguous([10, 12])
  expect follow(assign([roman_appendix("", 12), roman_appendix("x", 2)]), "xi")
    == :ambiguous([10, 12])
}

test "a page comes before a blank that would read alike" {
  expect follow(assign([arabic(11), appendix("1", 2)]), "12") == :page(13)
  expect follow(assign([arabic(11), appendix("1", 1)]), "12") == :blank
}

test "a citation leads back, even if its prefix looks like part of a number" {
  prefix = each("0", "-", "+", "i", "9".repeat(30))
  expect follow(assign([appendix(prefix, 2)]), prefix + "2") == :page(1)
}

test "only a whole citation can be a false numeral" {
  expect follow(assign([Run { pages: 3, style: :roman, prefix: "A-i" }]), "A-iiii") == :page(2)
}

test "a blank may count as a false numeral, since no reader is sent to it" {
  expect follow(assign([roman_appendix("v", 3), chapter(1)]), "viv") == :blank
}
