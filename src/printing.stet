// Pages as plain text for a printer, with a form feed after each.
import ./cues { Cues }
import ./script { Page, Piece }
import ./stars { Stars }
import ./word_lemmas { blanks_add_no_words, ends_word, words_add_up }

const page_width = 60
const form_feed: u8 = 0x0c

// The old reader refuses a page with a form feed in it.
pub spec fn is_printout(text: [u8], pages: [Page], cues: Cues, stars: Stars) -> Bool {
  not pages.all(page => has_no_form_feed(page, cues)) or shows(text, pages, cues, stars)
}

// There's a sheet of paper for each page, in order, with just that page's cue, words and stars.
spec fn shows(text: [u8], pages: [Page], cues: Cues, stars: Stars) -> Bool {
  papers = text.parts(form_feed)
  papers.size == pages.size + 1 and papers[pages.size].is_empty() and every at, page in pages {
    papers[at].word_list() == top_words(page, cues, stars) + words_of(page, page.lines.size, stars)
  }
}

spec fn top_words(page: Page, cues: Cues, stars: Stars) -> List<List<u8>> {
  header_words(page) + cue_words(page, cues, stars) + note_words(page, stars)
}

spec fn header_words(page: Page) -> List<List<u8>> {
  stamp = if page.revision == 0 { [] } else { "Revision {page.revision} ".word_list() }
  stamp + "{page.label}.".word_list()
}

spec fn cue_words(page: Page, cues: Cues, stars: Stars) -> List<List<u8>> {
  cue = cues.on(page.label) else return []
  cue.word_list() + star_words(stars.on_cues.has(page.label))
}

spec fn note_words(page: Page, stars: Stars) -> List<List<u8>> {
  if not page.lines.is_empty() { return [] }
  "(PAGE {page.label} OMITTED)".word_list() + star_words(stars.has(page.label, 0))
}

// The words of a page's first `count` lines.
spec fn words_of(page: Page, count: Int, stars: Stars) -> List<List<u8>> {
  if not 0 < count <= page.lines.size { return [] }
  words_of(page, count - 1, stars)
    + page.lines[count - 1].text.word_list()
    + star_words(stars.has(page.label, count - 1))
}

spec fn star_words(is_starred: Bool) -> List<List<u8>> {
  if is_starred { [['*']] } else { [] }
}

fn has_no_form_feed(page: Page, cues: Cues) -> Bool {
  page.lines.all(line => not line.text.bytes.has(form_feed))
    and not (cues.on(page.label) is some(cue) and cue.bytes.has(form_feed))
}

// `cues` are those of the whole script that these pages come from.
pub fn printed(pages: [Page], cues: Cues, stars: Stars = Stars {}) -> Text {
  claim is_printout(result, pages, cues, stars)

  spec is_printable = pages.all(page => has_no_form_feed(page, cues))
  var text = ""
  for at, page in pages {
    invariant if is_printable { shows(text, pages[..at], cues, stars) }

    paper = printed_page(page, cues, stars)
    proof if is_printable { one_more_page(text, paper, pages[..at + 1], cues, stars) }
    text.add("{paper}\x0c")
  }

  text
}

spec fn is_fed(text: [u8]) -> Bool { text.is_empty() or text[text.size - 1] == form_feed }

proof fn one_more_paper(text: [u8], paper: [u8]) {
  require is_fed(text), not paper.has(form_feed)

  spec before = text.parts(form_feed)
  claim (text + paper + [form_feed]).parts(form_feed) == before[..before.size - 1] + [paper, []]
}

proof fn one_more_page(text: [u8], paper: [u8], pages: [Page], cues: Cues, stars: Stars) {
  require is_fed(text), not paper.has(form_feed)
  require pages.last() is some(page)
    and paper.word_list() == top_words(page, cues, stars) + words_of(page, page.lines.size, stars)
  require shows(text, pages[..pages.size - 1], cues, stars)
  claim shows(text + paper + [form_feed], pages, cues, stars)

  one_more_paper(text, paper)
}

fn printed_page(page: Page, cues: Cues, stars: Stars) -> Text {
  claim result.word_list() == top_words(page, cues, stars) + words_of(page, page.lines.size, stars)
  claim if has_no_form_feed(page, cues) { not result.bytes.has(form_feed) }

  var text = top_of(page, cues, stars)
  for at, line in page.lines {
    invariant ends_word(text)
      and text.word_list() == top_words(page, cues, stars) + words_of(page, at, stars)

    row = printed_line(line, is_first: at == 0, is_starred: stars.has(page.label, at))
    proof words_add_up(text, row)  // The newline before this row keeps their words apart.
    text.add(row)
  }

  text
}

fn top_of(page: Page, cues: Cues, stars: Stars) -> Text {
  claim result.word_list() == top_words(page, cues, stars)
  claim ends_word(result)
  claim if has_no_form_feed(page, cues) { not result.bytes.has(form_feed) }

  header = header_of(page)
  cue = cue_line(page, cues, stars)
  note = note_on(page, stars)
  header + cue + note
}

fn header_of(page: Page) -> Text {
  claim result.word_list() == header_words(page)
  claim ends_word(result) and not result.bytes.has(form_feed)

  stamp = if page.revision == 0 { "" } else { "Revision {page.revision} " }
  number = "{page.label}."
  header = "{stamp}{number.pad_start(page_width - stamp.size)}\n"

  spec padding = repeated_byte(' ', page_width - stamp.size - number.char_count())
  prove not number.bytes.has(form_feed)
  proof blanks_add_no_words(padding, number)
  header
}

// The line under the page number, which is empty if there's no cue.
fn cue_line(page: Page, cues: Cues, stars: Stars) -> Text {
  claim result.word_list() == cue_words(page, cues, stars)
  claim ends_word(result)
  claim if has_no_form_feed(page, cues) { not result.bytes.has(form_feed) }

  cue = cues.on(page.label) else return "\n"
  printed_line(
    Piece { kind: :speaker, text: cue },
    is_first: true,
    is_starred: stars.on_cues.has(page.label),
  )
}

fn note_on(page: Page, stars: Stars) -> Text {
  claim result.word_list() == note_words(page, stars)
  claim ends_word(result) and not result.bytes.has(form_feed)

  if not page.lines.is_empty() { return "" }
  ended("(PAGE {page.label} OMITTED)", stars.has(page.label, 0))
}

fn printed_line(line: Piece, is_first: Bool, is_starred: Bool) -> Text {
  claim result.word_list() == line.text.word_list() + star_words(is_starred)
  claim ends_word(result) and (line.text.bytes.has(form_feed) or not result.bytes.has(form_feed))

  gap = if not is_first and line.opens_block() { "\n" } else { "" }
  margin = " ".repeat(line.kind.indent)
  row = ended(margin + line.printed(), is_starred)

  spec trimmed = line.text.bytes[..line.text.size - line.printed().size]
  proof blanks_add_no_words(trimmed, line.printed())
  proof blanks_add_no_words(margin, line.printed())
  "{gap}{row}"
}

// A star stands in the right margin, one space clear of the widest line.
fn ended(row: Str, is_starred: Bool) -> Text {
  claim result.word_list() == row.word_list() + star_words(is_starred)
  claim result.ends_with("\n") and (row.bytes.has(form_feed) or not result.bytes.has(form_feed))

  if is_starred { "{row.pad_end(page_width)} *\n" } else { "{row}\n" }
}
