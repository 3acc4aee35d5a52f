// Pages as plain text for a printer, with a form feed after each.
import ./script { Page, Piece }
import ./stars { Stars }
import ./word_lemmas { blanks_add_no_words, ends_word, words_add_up }

const page_width = 60
const form_feed: u8 = 0x0c

// The old reader refuses a page with a form feed in it.
pub spec fn is_printout(text: [u8], pages: [Page], stars: Stars) -> Bool {
  not pages.all(has_no_form_feed) or shows(text, pages, stars)
}

// There's a sheet of paper for each page, in order, with just that page's words and stars.
spec fn shows(text: [u8], pages: [Page], stars: Stars) -> Bool {
  papers = text.parts(form_feed)
  papers.size == pages.size + 1 and papers[pages.size].is_empty() and every at, page in pages {
    papers[at].word_list() == top_words(page, stars) + words_of(page, page.lines.size, stars)
  }
}

spec fn top_words(page: Page, stars: Stars) -> List<List<u8>> {
  header_words(page) + note_words(page, stars)
}

spec fn header_words(page: Page) -> List<List<u8>> {
  stamp = if page.revision == 0 { [] } else { "Revision {page.revision} ".word_list() }
  stamp + "{page.label}.".word_list()
}

spec fn note_words(page: Page, stars: Stars) -> List<List<u8>> {
  if not page.lines.is_empty() { return [] }
  "(PAGE {page.label} OMITTED)".word_list() + star_words(stars.has(page.label, 0))
}

// The words of a page's first `count` lines.
spec fn words_of(page: Page, count: Int, stars: Stars) -> List<List<u8>> {
  if not 0 < count <= page.lines.size { return [] }
  words_of(page, count - 1, stars)
    + page.lines[count - 1].text.word_list()
    + star_words(stars.has(page.label, count - 1))
}

spec fn star_words(is_starred: Bool) -> List<List<u8>> {
  if is_starred { [['*']] } else { [] }
}

fn has_no_form_feed(page: Page) -> Bool {
  page.lines.all(line => not line.text.bytes.has(form_feed))
}

pub fn printed(pages: [Page], stars: Stars = Stars {}) -> Text {
  claim is_printout(result, pages, stars)

  var text = ""
  for at, page in pages {
    invariant if pages.all(has_no_form_feed) { shows(text, pages[..at], stars) }

    paper = printed_page(page, stars)
    proof if pages.all(has_no_form_feed) { one_more_paper(text, paper) }
    text.add("{paper}\x0c")
  }

  text
}

spec fn is_fed(text: [u8]) -> Bool { text.is_empty() or text[text.size - 1] == form_feed }

proof fn one_more_paper(text: [u8], paper: [u8]) {
  require is_fed(text), not paper.has(form_feed)

  spec before = text.parts(form_feed)
  claim (text + paper + [form_feed]).parts(form_feed) == before[..before.size - 1] + [paper, []]
}

fn printed_page(page: Page, stars: Stars) -> Text {
  claim result.word_list() == top_words(page, stars) + words_of(page, page.lines.size, stars)
  claim if has_no_form_feed(page) { not result.bytes.has(form_feed) }

  var text = top_of(page, stars)
  for at, line in page.lines {
    invariant ends_word(text)
      and text.word_list() == top_words(page, stars) + words_of(page, at, stars)

    row = printed_line(line, is_first: at == 0, is_starred: stars.has(page.label, at))
    proof words_add_up(text, row)  // The newline before this row keeps their words apart.
    text.add(row)
  }

  text
}

fn top_of(page: Page, stars: Stars) -> Text {
  claim result.word_list() == top_words(page, stars)
  claim ends_word(result) and not result.bytes.has(form_feed)

  header = header_of(page)
  note = note_on(page, stars)
  header + note
}

fn header_of(page: Page) -> Text {
  claim result.word_list() == header_words(page)
  claim ends_word(result) and not result.bytes.has(form_feed)

  stamp = if page.revision == 0 { "" } else { "Revision {page.revision} " }
  number = "{page.label}."
  header = "{stamp}{number.pad_start(page_width - stamp.size)}\n\n"

  spec padding = repeated_byte(' ', page_width - stamp.size - number.char_count())
  prove not number.bytes.has(form_feed)
  proof blanks_add_no_words(padding, number)
  proof words_add_up(stamp, padding + number)
  header
}

fn note_on(page: Page, stars: Stars) -> Text {
  claim result.word_list() == note_words(page, stars)
  claim ends_word(result) and not result.bytes.has(form_feed)

  if not page.lines.is_empty() { return "" }
  ended("(PAGE {page.label} OMITTED)", stars.has(page.label, 0))
}

fn printed_line(line: Piece, is_first: Bool, is_starred: Bool) -> Text {
  claim result.word_list() == line.text.word_list() + star_words(is_starred)
  claim ends_word(result) and (line.text.bytes.has(form_feed) or not result.bytes.has(form_feed))

  gap = if not is_first and line.opens_block() { "\n" } else { "" }
  margin = " ".repeat(line.kind.indent)
  row = ended(margin + line.printed(), is_starred)

  spec trimmed = line.text.bytes[..line.text.size - line.printed().size]
  proof blanks_add_no_words(trimmed, line.printed())
  proof blanks_add_no_words(margin, line.printed())
  "{gap}{row}"
}

// A star stands in the right margin, one space clear of the widest line.
fn ended(row: Str, is_starred: Bool) -> Text {
  claim result.word_list() == row.word_list() + star_words(is_starred)
  claim result.ends_with("\n") and (row.bytes.has(form_feed) or not result.bytes.has(form_feed))

  if is_starred { "{row.pad_end(page_width)} *\n" } else { "{row}\n" }
}
