// Looks for each issued page close to where the alignment says that its text has gone.
import ./alignment { Alignment }
import ./concordance { has_page_at }
import ./script { Span }
import ./texts { Texts }

// Where a page is looked for. Each search is made for all pages before the next, so that a page
// doesn't take text to which another has a better claim.
type Search =
  | as_expected
  | nearby  // The page begins inside a paragraph that changed, or with a speech that recurs.

// For each page, where it is among the new words, if it was found. The spans are in order.
pub fn find(texts: Texts, alignment: Alignment) -> List<Span?> {
  var found: List<Span?> = List.filled(texts.pages.size, none)
  for search in Search.all {
    limits = next_starts(found, texts.new_words.size)
    var taken: Size = 0
    for index, page in texts.pages {
      if found[index] is none and page.start < page.end {
        free = Span { start: taken, end: limits[index] }
        found[index] = find_page(page, search, free, texts, alignment)
      }

      if found[index] is some(place) { taken = place.end }
    }
  }

  found
}

// For each page, where the next one that was found starts, or else `text_end`.
pub fn next_starts(found: [Span?], text_end: Size) -> List<Size> {
  var starts = List.filled(found.size, text_end)
  for index in reverse 1..found.size { starts[index - 1] = found[index]?.start else starts[index] }
  starts
}

// `free` is the new text between the pages that have been found on either side.
fn find_page(page: Span, search: Search, free: Span, texts: Texts, alignment: Alignment) -> Span? {
  words = texts.old_words[page.start..page.end]
  expected = alignment.expected(page.start)
  (first, last) = match search {
    :as_expected => (expected, expected)
    :nearby => (alignment.reach(page.start).start - words.size, alignment.reach(page.end - 1).end)
  }

  var starts = List<Size>()
  for start in max(first, free.start)..=min(last, free.end - words.size) {
    if has_page_at(texts.new_words, words, start) { starts.push(start) }
  }

  start = try starts.min_by(each_start => (each_start - expected).abs())
  Span { start, end: start + words.size }
}
