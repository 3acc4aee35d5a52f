// Says where the new text surely has an issued page, however far away that is. The same words may
// also turn up by chance, if they're just a stock reply.
import ./chains { Place }
import ./concordance { Concordance, has_page_at }
import ./page_scenes { PageScene }
import ./script { Piece, Span }
import ./texts { Texts }

// The new text has this page's words at this place, and the old text had them only on this page.
// If a flashback has them too, it's enough that this holds within the page's own scene.
pub spec fn is_unmistakable(place: Place, texts: Texts) -> Bool {
  page = texts.pages.get(place.page) else return false
  scene = page_scenes.find(texts).get(place.page) else return false
  place.end == place.start + (page.end - page.start)
    and is_unmistakable_start(place.start, page, scene, texts.old_words, texts.new_words)
}

spec fn is_unmistakable_start(
  start: Int,
  page: Span,
  scene: PageScene,
  old_words: [Piece],
  new_words: [Piece],
) -> Bool {
  if page.start == page.end or page.end > old_words.size { return false }
  words = old_words[page.start..page.end]
  is_once_in_script = every other: Int {
    other == page.start or not has_page_at(old_words, words, other)
  }

  is_once_in_scene = every other: Int {
    other == page.start or not (scene.before.has(other) and has_page_at(old_words, words, other))
  }

  has_page_at(new_words, words, start)
    and (is_once_in_script or (is_once_in_scene and scene.after.has(start)))
}

// A page whose words came twice in its scene is sure where it still joins on to a sure neighbor, or
// to its end of the script.
pub fn find(texts: Texts) -> List<Place> {
  claim every place: Place {
    if is_unmistakable(place, texts) { result.has(place) }
  }

  known = unmistakable_places(texts)
  joined_places(texts, known) + known.flat_map(places => places)
}

// The places of each page.
fn unmistakable_places(texts: Texts) -> List<List<Place>> {
  claim result.size == texts.pages.size
  claim every place: Place {
    if is_unmistakable(place, texts) { result[place.page].has(place) }
  }

  old_text = Concordance(texts.old_words)
  new_text = Concordance(texts.new_words)
  scenes = page_scenes.find(texts)
  var known = List<List<Place>>()
  for index, page in texts.pages {
    invariant every place: Place {
      if place.page < index and is_unmistakable(place, texts) { known[place.page].has(place) }
    }

    size = page.end - page.start
    starts = unmistakable_starts(page, scenes[index], old_text, new_text)
    known.push(starts.map(start => Place { page: index, start, end: start + size }))
  }

  known
}

fn unmistakable_starts(
  page: Span,
  scene: PageScene,
  issued: Concordance,
  revised: Concordance,
) -> List<Int> {
  claim every start: Int {
    result.has(start) == is_unmistakable_start(start, page, scene, issued.text, revised.text)
  }

  words = issued.text[page.start..page.end]
  if words.is_empty() { return [] }
  if not issued.has_elsewhere(words, page.start, Span { start: 0, end: issued.text.size }) {
    return revised.starts(words, Span { start: 0, end: revised.text.size })
  }

  if issued.has_elsewhere(words, page.start, scene.before) { return [] }
  revised.starts(words, scene.after)
}

// Follows the script from each known place, in both directions, for as long as it still matches.
fn joined_places(texts: Texts, known: [List<Place>]) -> List<Place> {
  var joined = List<Place>()
  for is_forward in [true, false] {
    // Where the neighbor that was looked at last has its edge toward this page.
    var edges: List<Size> = [if is_forward { 0 } else { texts.new_words.size }]
    for step in 0..texts.pages.size {
      index = if is_forward { step } else { texts.pages.size - 1 - step }
      words = texts.old_words[texts.pages[index].start..texts.pages[index].end]
      if words.is_empty() { continue }

      var places = copy known[index]
      for edge in edges {
        start = if is_forward { edge } else { edge - words.size }
        if has_page_at(texts.new_words, words, start) {
          place = Place { page: index, start, end: start + words.size }
          if not known[index].has(place) {
            places.push(place)
            joined.push(place)
          }
        }
      }

      edges = places.map(place => if is_forward { place.end } else { place.start })
    }
  }

  joined
}
