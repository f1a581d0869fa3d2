// A program that uses the package. It numbers a short book, prints the folios of each section, and
// follows some cross-references.
import folios { Folio, Run }

data Section { title: Text, run: Run }

const sections: List<Section> = [
  Section { title: "Title pages", run: Run { pages: 3, style: :roman } },
  Section { title: "Preface", run: Run { pages: 3, style: :roman, opens_on_recto: true } },
  Section {
    title: "Chapter One",
    run: Run { pages: 5, style: :arabic, restarts: true, opens_on_recto: true },
  },
  Section { title: "Chapter Two", run: Run { pages: 3, style: :arabic, opens_on_recto: true } },
  Section { title: "Appendix", run: Run { pages: 2, style: :arabic } },
]

fn label(folio: Folio) -> Text {
  if folio.kind == :blank { "(blank)" } else { folio.printed() }
}

fn place(at: Size, book: [Folio]) -> Text {
  "physical page {at + 1}, in {sections[book[at].run].title}"
}

fn follow(reference: Str, book: [Folio]) -> Text {
  match folios.follow(book, reference) {
    :not_a_folio => "that isn't a folio"
    :page(at) => place(at, book)
    :ambiguous(pages) => pages.map(at => place(at, book)).join(", or ")
    :blank => "that page is blank, so the reference is probably stale"
    :no_such_page => "the book has no such page"
  }
}

fn main() {
  book = folios.assign(sections.map(section => section.run))
  for index, section in sections {
    labels = book.filter(folio => folio.run == index).map(label)
    Console.print("{section.title.pad_end(12)} {labels.join(" ")}")
  }

  Console.print("")
  for reference in ["vi", "7", "iv", "xii", "iiii"] {
    Console.print("see page {reference}: {follow(reference, book)}")
  }
}
