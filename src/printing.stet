// Pages as plain text for a printer, with a form feed after each.
import ./script { Page, Piece }
import ./word_lemmas { blanks_add_no_words, ends_word, words_add_up }

const page_width = 60
const form_feed: u8 = 0x0c

// The old reader refuses a page with a form feed in it.
pub spec fn is_printout(text: [u8], pages: [Page]) -> Bool {
  not pages.all(has_no_form_feed) or shows(text, pages)
}

// There's a sheet of paper for each page, in order, with just that page's words.
spec fn shows(text: [u8], pages: [Page]) -> Bool {
  papers = text.parts(form_feed)
  papers.size == pages.size + 1 and papers[pages.size].is_empty() and every at, page in pages {
    papers[at].word_list() == top_words(page) + words_of(page.lines)
  }
}

spec fn top_words(page: Page) -> List<List<u8>> {
  stamp = if page.revision == 0 { [] } else { "Revision {page.revision} ".word_list() }
  note = if page.lines.is_empty() { "(PAGE {page.label} OMITTED)\n".word_list() } else { [] }
  stamp + "{page.label}.".word_list() + note
}

spec fn words_of(lines: [Piece]) -> List<List<u8>> { lines.flat_map(line => line.text.word_list()) }

fn has_no_form_feed(page: Page) -> Bool {
  page.lines.all(line => not line.text.bytes.has(form_feed))
}

pub fn printed(pages: [Page]) -> Text {
  claim is_printout(result, pages)

  var text = ""
  for at, page in pages {
    invariant if pages.all(has_no_form_feed) { shows(text, pages[..at]) }

    paper = printed_page(page)
    proof if pages.all(has_no_form_feed) { one_more_paper(text, paper) }
    text.add("{paper}\x0c")
  }

  text
}

spec fn is_fed(text: [u8]) -> Bool { text.is_empty() or text[text.size - 1] == form_feed }

proof fn one_more_paper(text: [u8], paper: [u8]) {
  require is_fed(text), not paper.has(form_feed)

  spec before = text.parts(form_feed)
  claim (text + paper + [form_feed]).parts(form_feed) == before[..before.size - 1] + [paper, []]
}

fn printed_page(page: Page) -> Text {
  claim result.word_list() == top_words(page) + words_of(page.lines)
  claim if has_no_form_feed(page) { not result.bytes.has(form_feed) }

  var text = top_of(page)
  for at, line in page.lines {
    invariant ends_word(text) and text.word_list() == top_words(page) + words_of(page.lines[..at])

    row = printed_line(line, is_first: at == 0)
    proof words_add_up(text, row)  // The newline before this row keeps their words apart.
    text.add(row)
  }

  text
}

fn top_of(page: Page) -> Text {
  claim result.word_list() == top_words(page)
  claim ends_word(result) and not result.bytes.has(form_feed)

  stamp = if page.revision == 0 { "" } else { "Revision {page.revision} " }
  number = "{page.label}."
  header = "{stamp}{number.pad_start(page_width - stamp.size)}\n\n"
  note = if page.lines.is_empty() { "(PAGE {page.label} OMITTED)\n" } else { "" }

  spec padding = repeated_byte(' ', page_width - stamp.size - number.char_count())
  proof blanks_add_no_words(padding, number)
  proof words_add_up(stamp, padding + number)
  proof words_add_up(stamp + (padding + number), "\n\n")
  proof words_add_up(header, note)
  header + note
}

fn printed_line(line: Piece, is_first: Bool) -> Text {
  claim result.word_list() == line.text.word_list()
  claim ends_word(result) and (line.text.bytes.has(form_feed) or not result.bytes.has(form_feed))

  gap = if not is_first and line.opens_block() { "\n" } else { "" }
  margin = "{gap}{" ".repeat(line.kind.indent)}"

  spec trimmed = line.text.bytes[..line.text.size - line.printed().size]
  prove line.text == trimmed + line.printed()
  proof blanks_add_no_words(trimmed, line.printed())
  proof blanks_add_no_words(margin, line.printed())
  "{margin}{line.printed()}\n"
}
