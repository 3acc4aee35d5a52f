// Splits text into words, and sets words into lines that fit their columns.
import ./script { Page, Paragraph, Piece, Span }

pub fn words_of_paragraphs(paragraphs: [Paragraph]) -> List<Piece> {
  paragraphs.flat_map(paragraph => split(Piece { kind: paragraph.kind, text: paragraph.text }))
}

// Lines give back the words that they were set from.
pub fn words_of_lines(lines: [Piece]) -> List<Piece> { lines.flat_map(line => split(line)) }

// All of a script's words, and the span of them that each page has.
pub fn words_by_page(pages: [Page]) -> (List<Piece>, List<Span>) {
  var words = List<Piece>(), spans = List<Span>()
  for page in pages {
    start = words.size
    words.append(words_of_lines(page.lines))
    spans.push(Span { start, end: words.size })
  }

  (words, spans)
}

// A run of letters that's wider than the column counts as several words.
fn split(piece: Piece) -> List<Piece> {
  var words = List<Piece>(), width = 0
  var word = Piece { kind: piece.kind, text: "", continues: piece.continues }
  for char in piece.text.chars {
    if width > 0 and (char == ' ' or width == piece.kind.width) {
      words.push(replace(edit word, Piece { kind: piece.kind, text: "", continues: true }))
      width = 0
    }

    word.text.push_char(char)
    if char != ' ' { width += 1 }
  }

  words.push(word)
  words
}

pub fn wrap(words: [Piece]) -> List<Piece> {
  var lines = List<Piece>()
  for word in words {
    if lines.last() is some(line) and has_room(line, word) {
      lines[lines.size - 1].text.add(word.text)
    } else {
      lines.push(word)
    }
  }

  lines
}

fn has_room(line: Piece, word: Piece) -> Bool {
  word.continues and line.printed().char_count() + word.text.char_count() <= line.kind.width
}
