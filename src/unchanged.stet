// Finds the issued pages whose words the new text still has. It compares words and not lines, since
// an edit rewraps the rest of its paragraph, which may run on to a page that hasn't changed.
import ./alignment { Alignment, Span }
import ./paging { strands_name }
import ./script { Piece }

// For each page, given as its span of the old words, where it is among the new ones. That's none if
// it has changed or is blank. The places are in order and don't overlap.
pub fn find_pages(
  pages: [Span],
  old_words: [Piece],
  new_words: [Piece],
  alignment: Alignment,
) -> List<Span?> {
  var found = List<Span?>(), taken: Size = 0

  // Most pages are just where they're expected. They go first, so that no search takes their text.
  for page in pages {
    words = old_words[page.start..page.end]
    start = alignment.expected(page.start)
    if start >= taken and is_page_at(words, new_words, start) {
      taken = start + words.size
      found.push(Span { start, end: taken })
    } else {
      found.push(none)
    }
  }

  // A page may also begin inside a paragraph that changed, or with a speech that recurs nearby.
  limits = next_starts(found, new_words.size)
  taken = 0
  for index, page in pages {
    if found[index] is none and page.start < page.end {
      words = old_words[page.start..page.end]
      first = max(taken, alignment.reach(page.start).start - words.size)
      last = min(limits[index] - words.size, alignment.reach(page.end - 1).end)
      found[index] = nearest(words, new_words, first, last, alignment.expected(page.start))
    }

    if found[index] is some(place) { taken = place.end }
  }

  found
}

// For each page, where the next one that was found starts, or else `text_end`.
pub fn next_starts(found: [Span?], text_end: Size) -> List<Size> {
  var starts = List.filled(found.size, text_end)
  for index in reverse 1..found.size { starts[index - 1] = found[index]?.start else starts[index] }
  starts
}

// Of the places for a page that start from `first` to `last`, the one nearest to `expected`.
fn nearest(page: [Piece], text: [Piece], first: Size, last: Int, expected: Size) -> Span? {
  var starts = List<Size>()
  for start in first..=last {
    if is_page_at(page, text, start) { starts.push(start) }
  }

  start = try starts.min_by(each_start => (each_start - expected).abs())
  Span { start, end: start + page.size }
}

// A page that would be parted from a name has to change, though its own words are all still there.
fn is_page_at(page: [Piece], text: [Piece], start: Size) -> Bool {
  end = start + page.size
  start < end <= text.size
    and text[start..end] == page
    and not strands_name(text[..start])
    and not strands_name(text[..end])
}
