// Follows a reference, such as "xii" or "A-2", to its page.

part of folios

// Where a reference leads. An index is among the book's entries, from 0.
pub type Destination =
  | not_a_folio  // The text isn't a folio, either alone or after one of the book's prefixes.
  | page(Size)  // Exactly one page has that citation.
  | ambiguous(List<Size>)  // Several pages have it, and these are all of them, in order.
  | blank  // No page has it, but a blank would if it printed, so it's probably stale.
  | no_such_page

// Follows a reference, such as "xii" or "A-2", in a book that `assign` has numbered.
pub fn follow(book: [Folio], reference: Str) -> Destination {
  claim never panics

  // A text is turned away just if it can't be read as a folio of this book.
  claim (result is :not_a_folio) == not is_reference(book, reference.bytes)

  // The pages that it gives are all those with this citation, and no others.
  claim if result is :page(found) {
    found < book.size
      and every at, folio in book { is_cited_as(folio, reference.bytes) == (at == found) }
  }

  claim if result is :ambiguous(found) {
    found.size >= 2
      and (every i in 1..found.size { found[i - 1] < found[i] })
      and (every at in found { at < book.size and is_cited_as(book[at], reference.bytes) })
      and every at, folio in book {
        if is_cited_as(folio, reference.bytes) { found.has(at) }
      }
  }

  // It gives no page only if none has this citation, and then says whether a blank would.
  claim if result is :blank {
    (any folio in book { folio.kind == :blank and reads_as(folio, reference.bytes) })
      and every folio in book { not is_cited_as(folio, reference.bytes) }
  }

  claim if result is :not_a_folio | :no_such_page {
    every folio in book { not reads_as(folio, reference.bytes) }
  }

  var reader = Reader.new(reference), pages = List<Size>(), has_blank = false
  for at, folio in book {
    invariant reader.has_seen(book[..at], reference.bytes)
    invariant every page in pages { page < at and is_cited_as(book[page], reference.bytes) }
    invariant every page in 0..at {
      if is_cited_as(book[page], reference.bytes) { pages.has(page) }
    }

    invariant has_blank == any page in 0..at {
      book[page].kind == :blank and reads_as(book[page], reference.bytes)
    }

    if reader.matches(book, at) {
      if folio.kind == :blank { has_blank = true } else { pages.push(at) }
    }
  }

  if not reader.can_be_read { return :not_a_folio }
  match pages.size {
    0 => if has_blank { :blank } else { :no_such_page }
    1 => :page(pages[0])
    else => :ambiguous(pages)
  }
}

// Compares a reference with each of a book's entries in turn. The text alone can't say where a
// prefix ends, since "11" may be page 1 with the prefix "1". So the reference is read again
// wherever a new prefix begins.
type Reader {
  reference: Str,
  // What it says with no prefix taken off, and after the latest prefix that an entry had.
  alone: Reading?,
  after_prefix: Reading?,
  // Whether it's a folio, either alone or after one of the prefixes so far.
  can_be_read: Bool,
}

fn Reader.new(reference: Str) -> Reader {
  alone = read_folio(reference)
  Reader { reference, alone, after_prefix: none, can_be_read: alone is not none }
}

// Returns whether the entry at this index reads as the reference. Entries have to come in order.
inline fn Reader.matches(edit self, book: [Folio], at: Size) -> Bool {
  require at < book.size

  folio = book[at]

  // This case is split off for speed. Most pages have no prefix, and are passed over here without
  // comparing prefixes or choosing between the two readings.
  prefix = folio.prefix else return folio.agrees_with(@alone)

  if folio.prefix != book.get(at - 1)?.prefix {
    @after_prefix = read_folio_after(prefix.value, @reference)
    if @after_prefix is not none { @can_be_read = true }
  }

  folio.agrees_with(@after_prefix)
}

// The reader has been through just these entries, and what it holds is true of this text.
spec fn Reader.has_seen(self, seen: [Folio], text: [u8]) -> Bool {
  @reference.bytes == text
    and is_reading_of(@alone, [], text)
    and @can_be_read == is_reference(seen, text)
    and if seen.last() is some(last) and last.prefix is not none {
      is_reading_of(@after_prefix, prefix_of(last), text)
    }
}

// What a folio's text says. Digits that don't fit in an Int are still a folio, but give no number.
data Reading { style: Style, number: Int? }

fn Folio.agrees_with(self, reading: Reading?) -> Bool {
  reading is some(wanted) and @number == wanted.number and @style == wanted.style
}

// Reads the rest of a reference, or returns none if it isn't this prefix and then a folio.
fn read_folio_after(prefix: Str, reference: Str) -> Reading? {
  claim is_reading_of(result, prefix.bytes, reference.bytes)

  read_folio(try reference.strip_prefix(prefix))
}

// Reads a canonical numeral, or digits that don't begin with 0. Any other text gives none.
fn read_folio(text: Str) -> Reading? {
  claim is_reading_of(result, [], text.bytes)

  if is_arabic_number(text) {
    proof digits_write_back(text.bytes)
    return Reading { style: :arabic, number: text.to_int() }
  }

  Reading { style: :roman, number: try roman.parse(text) }
}

fn is_arabic_number(text: Str) -> Bool {
  claim result == spells_arabic_number(text.bytes)

  text.get(0) is some('1'..='9') and text.bytes.all(byte => byte.is_digit())
}

// Digits that don't begin with 0 are the only way to write their number.
proof fn digits_write_back(text: [u8]) {
  require spells_arabic_number(text)

  claim parsed_int(text) is some(number) and text == signed_decimal(number)

  // This is std's law that a number has one decimal spelling without leading zeros.
  one_decimal(text)
}
