// Says where the new text surely has an issued page, however far away that is. The same words may
// also turn up by chance, if they're just a stock reply.
import ./chains { Place }
import ./concordance { Concordance, has_page_at }
import ./script { Piece, Span }

// The new text has this page's words at this place, and the old text had them only on this page.
pub spec fn is_unmistakable(
  place: Place,
  pages: [Span],
  old_words: [Piece],
  new_words: [Piece],
) -> Bool {
  page = pages.get(place.page) else return false
  if page.end > old_words.size { return false }
  words = old_words[page.start..page.end]
  place.end == place.start + words.size
    and has_page_at(new_words, words, place.start)
    and every start: Int {
      start == page.start or not has_page_at(old_words, words, start)
    }
}

// Each page is given as its span of the old words. One whose words came elsewhere too is sure where
// it still joins on to a sure neighbor, or to its end of the script.
pub fn find(pages: [Span], old_words: [Piece], new_words: [Piece]) -> List<Place> {
  claim every place: Place {
    if is_unmistakable(place, pages, old_words, new_words) { result.has(place) }
  }

  known = unmistakable_places(pages, old_words, new_words)
  joined_places(pages, old_words, new_words, known) + known.flat_map(places => places)
}

// The places of each page.
fn unmistakable_places(pages: [Span], old_words: [Piece], new_words: [Piece]) -> List<List<Place>> {
  claim result.size == pages.size
  claim every place: Place {
    if is_unmistakable(place, pages, old_words, new_words) { result[place.page].has(place) }
  }

  old_text = Concordance(old_words)
  new_text = Concordance(new_words)
  var known = List<List<Place>>()
  for index, page in pages {
    words = old_words[page.start..page.end]
    if words.is_empty() or old_text.has_elsewhere(words, page.start) {
      known.push([])
    } else {
      starts = new_text.starts(words)
      known.push(starts.map(start => Place { page: index, start, end: start + words.size }))
    }
  }

  known
}

// Follows the script from each known place, in both directions, through the pages that have none.
fn joined_places(
  pages: [Span],
  old_words: [Piece],
  new_words: [Piece],
  known: [List<Place>],
) -> List<Place> {
  var joined = List<Place>()
  for is_forward in [true, false] {
    // Where the neighbor that was looked at last has its edge toward this page.
    var edges: List<Size> = [if is_forward { 0 } else { new_words.size }]
    for step in 0..pages.size {
      index = if is_forward { step } else { pages.size - 1 - step }
      words = old_words[pages[index].start..pages[index].end]
      if words.is_empty() { continue }

      var places = copy known[index]
      if places.is_empty() {
        for edge in edges {
          start = if is_forward { edge } else { edge - words.size }
          if has_page_at(new_words, words, start) {
            places.push(Place { page: index, start, end: start + words.size })
          }
        }

        joined.extend(places)
      }

      edges = places.map(place => if is_forward { place.end } else { place.start })
    }
  }

  joined
}
