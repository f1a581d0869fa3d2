// Assigns a folio, which is a printed page number, to each physical page of a book.

pub module

must be proved
