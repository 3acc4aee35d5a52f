// Finds the issued pages whose words the new text still has.
import ./alignment { Alignment }
import ./chains { Place }
import ./concordance { has_page_at }
import ./cues
import ./scene_anchors
import ./script { Span }
import ./sure_places
import ./texts { Texts }

// For each page, given as its span of the old words, where it is among the new ones. That's none if
// its words have changed, it's blank, or it has to give way to pages that it has changed places
// with. The places are in order and don't overlap. The alignment says where the rest has gone.
pub fn find_pages(texts: Texts) -> (List<Span?>, Alignment) {
  alignment = Alignment.of_words(texts.old_words, texts.new_words)

  // A page with just a stock reply could match far away by chance, and drive the text between
  // there and here off its own pages. So it's only looked for close by, unless it's sure.
  close = find_close_by(texts, alignment)
  var places = sure_places.find(texts)
  for page, place in close {
    if place is some(span) {
      places.push(Place { page, start: span.start, end: span.end })
    }
  }

  // The alignment keeps the most paragraphs, which needn't be the most pages. It only settles ties.
  same_cue = cues.unchanged_at(places, texts)
  staying = chains.longest(same_cue, place => distance(place, texts.pages, close, alignment))

  // The other pages go out anyway, so their text mustn't draw any scene away from its own pages.
  recued = Set<Size>.of(places.map(place => place.page))
    .difference(Set.of(same_cue.map(place => place.page)))
  layout = scene_anchors.realigned(alignment, texts, staying, recued)

  // So a page with a new cue only keeps its lines if they're still among the text around them.
  stays = Set<Place>.of(staying)
  possible = places.filter(place => {
    span = Span { start: place.start, end: place.end }
    stays.has(place)
      or (fits_among(place, staying) and layout.reaches(texts.pages[place.page], span))
  })

  kept = chains.longest(possible, place => distance(place, texts.pages, close, layout))

  var found = none_found(texts.pages.size)
  for place in kept {
    found[place.page] = Span { start: place.start, end: place.end }
  }

  (found, layout)
}

// How far a place is from where its page was expected.
fn distance(place: Place, pages: [Span], close: [Span?], alignment: Alignment) -> Int {
  wanted = close[place.page]?.start else alignment.expected(pages[place.page].start)
  (place.start - wanted).abs()
}

// Whether a place is in this chain, or could be added to it.
fn fits_among(place: Place, chain: [Place]) -> Bool {
  next = chain.get(chain.partition_point(other => other.precedes(place))) else return true
  next == place or place.precedes(next)
}

fn none_found(page_count: Size) -> List<Span?> {
  var found = List<Span?>()
  found.grow_to(page_count, none)
  found
}

// Where a page is looked for. Each search is made for all pages before the next, so that a page
// doesn't take text to which another has a better claim.
type Search =
  | as_expected
  | nearby  // The page begins inside a paragraph that changed, or with a speech that recurs.

fn find_close_by(texts: Texts, alignment: Alignment) -> List<Span?> {
  var found = none_found(texts.pages.size)
  for search in Search.all {
    limits = next_starts(found, texts.new_words.size)
    var taken: Size = 0
    for index, page in texts.pages {
      if found[index] is none and page.start < page.end {
        free = Span { start: taken, end: limits[index] }
        found[index] = find_page(page, search, free, texts, alignment)
      }

      if found[index] is some(place) { taken = place.end }
    }
  }

  found
}

// For each page, where the next one that was found starts, or else `text_end`.
pub fn next_starts(found: [Span?], text_end: Size) -> List<Size> {
  var starts = List.filled(found.size, text_end)
  for index in reverse 1..found.size { starts[index - 1] = found[index]?.start else starts[index] }
  starts
}

// `free` is the new text between the pages that have been found on either side.
fn find_page(page: Span, search: Search, free: Span, texts: Texts, alignment: Alignment) -> Span? {
  words = texts.old_words[page.start..page.end]
  expected = alignment.expected(page.start)
  (first, last) = match search {
    :as_expected => (expected, expected)
    :nearby => (alignment.reach(page.start).start - words.size, alignment.reach(page.end - 1).end)
  }

  var starts = List<Size>()
  for start in max(first, free.start)..=min(last, free.end - words.size) {
    if has_page_at(texts.new_words, words, start) { starts.push(start) }
  }

  start = try starts.min_by(each_start => (each_start - expected).abs())
  Span { start, end: start + words.size }
}
