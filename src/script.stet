// What a script is made of: paragraphs as they're written, and lines and pages as they're issued.
import ./labels { Label }
import ./numbering { leading_number }

// `code` stands for the kind in a paged file. A kind that opens a block has an empty line above it.
pub table Kind | code: Str | indent: Size | width: Size | opens_block: Bool {
  heading      | "H"       | 0            | 60          | true
  omitted      | "O"       | 0            | 60          | true
  action       | "A"       | 0            | 60          | true
  speaker      | "N"       | 22           | 38          | true
  direction    | "D"       | 16           | 25          | false
  speech       | "S"       | 10           | 35          | false
}

pub data Paragraph { kind: Kind, text: Text }

// A line or a word of a paragraph. One that continues its paragraph begins with the spaces that
// come before it, so joining a paragraph's pieces gives its text exactly.
pub data Piece { kind: Kind, text: Text, continues: Bool = false }

// The spaces at which a line was wrapped aren't printed.
pub fn Piece.printed(self) -> Str { @text.trim_start() }

pub fn Piece.opens_block(self) -> Bool { @kind.opens_block and not @continues }

// Whether this is in the part of a speech that follows the name.
pub fn Piece.is_mid_speech(self) -> Bool { @kind is :speech | :direction }

// Whether this is the start of a heading or a notice.
pub fn Piece.opens_scene(self) -> Bool { @kind is :heading | :omitted and not @continues }

// Some of a text's words or passages, by their positions.
pub data Span { start: Size, end: Size } where start <= end

pub fn Span.size(self) -> Size { @end - @start }

pub fn Span.has(self, at: Int) -> Bool { @start <= at < @end }

// `revision` is the one that last issued the page. A page whose text was all cut has no lines.
pub data Page { label: Label, revision: Size, lines: List<Piece> }

// The lines of text that it prints. A blank page has one, which says that it's omitted.
pub fn Page.line_count(self) -> Size { max(@lines.size, 1) }

// A blank page counts too.
pub fn Page.has_only_notices(self) -> Bool { @lines.all(line => line.kind is :omitted) }

// The earliest revision that's later than all of these pages. With no pages, it's a first issue's.
pub fn next_revision(pages: [Page]) -> Int {
  claim every revision: Size {
    (revision >= result) == every page in pages { page.revision < revision }
  }

  (pages.max_by(page => page.revision) else return 0).revision + 1
}

// The number of the scene that this paragraph heads, or that it's the notice for.
pub fn Paragraph.scene_number(self) -> Str? {
  if @kind is :heading | :omitted { leading_number(@text) } else { none }
}

pub fn scene_numbers(text: [Paragraph]) -> List<Text> {
  text.filter_map(paragraph => copy try paragraph.scene_number())
}

// Each scene starts with its heading, or is just a notice.
pub fn scenes_of(text: [Paragraph]) -> List<List<Paragraph>> {
  var scenes = List<List<Paragraph>>()
  for paragraph in text {
    if paragraph.scene_number() is not none { scenes.push([]) }

    // The old writer allows a title before the first scene, which belongs to none.
    if not scenes.is_empty() { scenes[scenes.size - 1].push(paragraph) }
  }

  scenes
}

// The text that these pages have, with each wrapped paragraph joined up again. The checks
// read the pages through this, so it has to lose nothing and add nothing.
pub fn paragraphs_of(pages: [Page]) -> List<Paragraph> {
  claim text_of_paragraphs(result) == pages.flat_map(page => text_of_lines(page.lines))

  var paragraphs = List<Paragraph>()
  for index, page in pages {
    invariant text_of_paragraphs(paragraphs)
      == pages[..index].flat_map(page => text_of_lines(page.lines))

    spec earlier = text_of_paragraphs(paragraphs)
    for at, line in page.lines {
      invariant text_of_paragraphs(paragraphs) == earlier + text_of_lines(page.lines[..at])

      if line.continues and paragraphs.last() is some(last) and last.kind == line.kind {
        paragraphs[paragraphs.size - 1].text.add(line.text)
      } else {
        paragraphs.push(Paragraph { kind: line.kind, text: line.text })
      }
    }
  }

  paragraphs
}

// Each byte of the text, with the kind of paragraph that it's in.
spec fn text_of_paragraphs(paragraphs: [Paragraph]) -> List<(Kind, u8)> {
  paragraphs.flat_map(paragraph => marked(paragraph.kind, paragraph.text))
}

spec fn text_of_lines(lines: [Piece]) -> List<(Kind, u8)> {
  lines.flat_map(line => marked(line.kind, line.text))
}

spec fn marked(kind: Kind, text: [u8]) -> List<(Kind, u8)> { text.map(byte => (kind, byte)) }
