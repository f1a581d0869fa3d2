// What the claims mean by a citation, a reference and a false numeral.

part of folios

// ## Citations

// The entry is a page that can be cited, and the text is its citation.
internal spec fn is_cited_as(folio: Folio, text: [u8]) -> Bool {
  folio.kind is :printed | :blind and reads_as(folio, text)
}

// The text is this entry's prefix, and then its number in its style.
spec fn reads_as(folio: Folio, text: [u8]) -> Bool {
  folio.number is some(number)
    and folio.style is some(style)
    and is_written_as(prefix_of(folio), number, style, text)
}

spec fn is_written_as(prefix: [u8], number: Int, style: Style, text: [u8]) -> Bool {
  match style {
    :roman => number <= 3999 and text == prefix + roman.numeral(number)
    :arabic => text == prefix + signed_decimal(number)
  }
}

spec fn prefix_of(folio: Folio) -> [u8] {
  if folio.prefix is some(prefix) { prefix.value.bytes } else { [] }
}

// ## References

// The text is a folio, either alone or after a prefix that one of the book's entries has.
spec fn is_reference(book: [Folio], text: [u8]) -> Bool {
  spells_folio(text) or any folio in book { spells_folio_after(prefix_of(folio), text) }
}

spec fn spells_folio_after(prefix: [u8], text: [u8]) -> Bool {
  prefix.size <= text.size and text[..prefix.size] == prefix and spells_folio(text[prefix.size..])
}

// The text is a folio without a prefix, in either style.
internal spec fn spells_folio(text: [u8]) -> Bool { is_numeral(text) or spells_arabic_number(text) }

spec fn is_numeral(text: [u8]) -> Bool {
  any number in 1..=3999 { text == roman.numeral(number) }
}

// The text is ASCII digits alone, and doesn't begin with 0.
spec fn spells_arabic_number(text: [u8]) -> Bool {
  text.size > 0 and text[0] != '0' and every byte in text { '0' <= byte <= '9' }
}

// There's a reading just if the text is this prefix and then a folio, and comparing a number and a
// style with it is as good as comparing text.
spec fn is_reading_of(reading: Reading?, prefix: [u8], text: [u8]) -> Bool {
  (reading is not none) == spells_folio_after(prefix, text)
    and every number in 1..=Int.max_value() {
      is_written_as(prefix, number, :roman, text)
          == (reading is some(r) and r.style == :roman and r.number == number)
        and is_written_as(prefix, number, :arabic, text)
          == (reading is some(r) and r.style == :arabic and r.number == number)
    }
}

// ## False numerals

// The text has only roman letters, but isn't a canonical numeral.
internal spec fn is_false_numeral(text: [u8]) -> Bool {
  has_only_roman_letters(text) and not is_numeral(text)
}

internal spec fn has_only_roman_letters(text: [u8]) -> Bool {
  every byte in text { byte is 'i' | 'v' | 'x' | 'l' | 'c' | 'd' | 'm' }
}
