// Breaks lines into pages.
import ./labels { Label }
import ./script { Page, Paragraph, Piece }
import ./wrapping

// The lines on a page, with the empty ones. The paged format sets this, and tests pass less.
pub const page_height = 55

// A name and the directions after it fill a page, so that the speech can't start there.
pub data NoRoomForSpeech { first_line: Text }

// A block at the top of a page has no empty line above it.
pub fn height(lines: [Piece]) -> Int {
  if lines.is_empty() { 0 } else { lines.size + lines[1..].count(line => line.opens_block()) }
}

// Whether a page that ended with these lines or words would part a name from its speech.
pub fn strands_name(pieces: [Piece]) -> Bool {
  pieces.last_where(piece => piece.kind is not :direction) is some(last) and last.kind is :speaker
}

// The pages of a script's first issue, which are numbered from 1.
pub fn first_pages(paragraphs: [Paragraph], max_height: Size = page_height) -> List<Page> {
  var pages = List<Page>()
  for lines in paginate(wrapping.wrap(wrapping.words_of_paragraphs(paragraphs)), max_height) {
    pages.push(Page { label: Label { number: pages.size + 1 }, revision: 0, lines })
  }

  pages
}

pub fn paginate(lines: [Piece], max_height: Size) -> List<List<Piece>> {
  // No line is lost, repeated or moved.
  claim if succeeds { result.flat_map(page => page) == lines }

  // Every page fits, and none ends with a name, or with a name and its directions.
  claim if succeeds {
    every page in result { 0 < height(page) <= max_height and not strands_name(page) }
  }

  var pages = List<List<Piece>>(), start: Size = 0
  while start < lines.size {
    size = page_size(lines[start..], max_height)
      else fail NoRoomForSpeech { first_line: lines[start].text }
    pages.push(copy lines[start..start + size])
    start += size
  }

  pages
}

// How many of these lines go on the next page. It ends between two blocks, and not on a heading,
// unless that would leave it more than half empty.
fn page_size(lines: [Piece], max_height: Size) -> Size? {
  claim if result is some(size) { can_end_page(lines, size, max_height) }

  var fullest: Size? = none, fullest_tidy: Size? = none
  for size in 1..=min(lines.size, max_height) {
    if not can_end_page(lines, size, max_height) { continue }
    if size == lines.size { return size }

    fullest = size
    is_between_blocks = lines[size].opens_block() and lines[size - 1].kind is not :heading
    if is_between_blocks and 2 * height(lines[..size]) >= max_height { fullest_tidy = size }
  }

  fullest_tidy else fullest
}

fn can_end_page(lines: [Piece], size: Size, max_height: Size) -> Bool {
  0 < size <= lines.size and height(lines[..size]) <= max_height and not strands_name(lines[..size])
}
