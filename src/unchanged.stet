// Finds the issued pages whose words the new text still has. It compares words and not lines, since
// an edit rewraps the rest of its paragraph, which may run on to a page that hasn't changed.
import ./alignment { Alignment, Span }
import ./paging { strands_name }
import ./script { Piece }

// Where a page is looked for. Each search is made for all pages before the next, so that a page
// doesn't take text to which another has a better claim.
type Search =
  | as_expected
  | nearby    // The page begins inside a paragraph that changed, or with a speech that recurs.
  | anywhere  // Other text has moved past the page.

// For each page, given as its span of the old words, where it is among the new ones. That's none if
// it has changed or is blank. The places are in order and don't overlap.
pub fn find_pages(
  pages: [Span],
  old_words: [Piece],
  new_words: [Piece],
  alignment: Alignment,
) -> List<Span?> {
  var found = List<Span?>()
  found.grow_to(pages.size, none)

  for search in Search.all {
    limits = next_starts(found, new_words.size)
    var taken: Size = 0
    for index, page in pages {
      if found[index] is none and page.start < page.end {
        free = Span { start: taken, end: limits[index] }
        found[index] = find_page(page, search, free, old_words, new_words, alignment)
      }

      if found[index] is some(place) { taken = place.end }
    }
  }

  found
}

// For each page, where the next one that was found starts, or else `text_end`.
pub fn next_starts(found: [Span?], text_end: Size) -> List<Size> {
  var starts = List.filled(found.size, text_end)
  for index in reverse 1..found.size { starts[index - 1] = found[index]?.start else starts[index] }
  starts
}

// `free` is the new text between the pages that have been found on either side.
fn find_page(
  page: Span,
  search: Search,
  free: Span,
  old_words: [Piece],
  new_words: [Piece],
  alignment: Alignment,
) -> Span? {
  words = old_words[page.start..page.end]
  expected = alignment.expected(page.start)
  (first, last) = match search {
    :as_expected => (expected, expected)
    :nearby => (alignment.reach(page.start).start - words.size, alignment.reach(page.end - 1).end)
    :anywhere => (free.start, free.end)
  }

  starts = places(words, new_words, max(first, free.start), min(last, free.end - words.size))
  start = try starts.min_by(each_start => (each_start - expected).abs())

  // A page with just a stock reply could match far away by chance, and drive the text between
  // there and here off its own pages.
  if search is :anywhere and places(words, old_words, 0, old_words.size - words.size).size > 1 {
    return none
  }

  Span { start, end: start + words.size }
}

// The positions from `first` to `last` at which the text has this page. A place that would part a
// name from its speech doesn't count.
fn places(page: [Piece], text: [Piece], first: Size, last: Int) -> List<Size> {
  var starts = List<Size>()
  for start in first..=last {
    end = start + page.size
    if text[start..end] == page
        and not strands_name(text[..start])
        and not strands_name(text[..end]) {
      starts.push(start)
    }
  }

  starts
}
