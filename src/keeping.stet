// Decides what each issued page keeps of the new text. A page is intact if it keeps its lines. It
// stays if it keeps its cue too, and otherwise it's recued, and goes out just for that.
import ./alignment { Alignment }
import ./chains { Place }
import ./close_places
import ./cues
import ./scene_anchors
import ./script { Span }
import ./sure_places
import ./texts { Texts }

pub data Plan {
  // For each page that's intact, where it is among the new words. Those spans are in order and
  // don't overlap. A blank page isn't intact, and nor is one that gives way to others.
  intact: List<Span?>,
  alignment: Alignment,  // where the other pages' text has gone
}

// Where the new text has the issued pages' words. A page may have several places, or none.
type Found {
  places: List<Place>,
  close: List<Span?>,  // each page's place near where it was expected, if it has one
}

// The pages that stay are settled first, and nothing that follows can displace them.
pub fn plan(texts: Texts) -> Plan {
  by_paragraphs = Alignment.of_words(texts.old_words, texts.new_words)
  found = Found(texts, by_paragraphs)

  same_cue = cues.unchanged_at(found.places, texts)
  staying = found.most_pages(same_cue, texts, by_paragraphs)

  with_new_cue = pages_at(found.places).difference(pages_at(same_cue))
  by_scenes = scene_anchors.realigned(by_paragraphs, texts, staying, with_new_cue)
  recued = found.most_pages(found.still_in_context(staying, texts, by_scenes), texts, by_scenes)

  var intact: List<Span?> = List.filled(texts.pages.size, none)
  for place in staying + recued { intact[place.page] = place.span() }
  Plan { intact, alignment: by_scenes }
}

// A page with just a stock reply could match far away by chance, and drive the text between there
// and here off its own pages. So it's only looked for close by, unless it's sure.
fn Found.new(texts: Texts, alignment: Alignment) -> Found {
  close = close_places.find(texts, alignment)
  var places = sure_places.find(texts)
  for page, place in close {
    if place is some(span) {
      places.push(Place { page, start: span.start, end: span.end })
    }
  }

  Found { places, close }
}

// As many of these places as can be kept together. An alignment keeps the most paragraphs, which
// needn't be the most pages, so it only settles ties: a page goes nearest to where it was expected.
fn Found.most_pages(self, places: [Place], texts: Texts, alignment: Alignment) -> List<Place> {
  chains.longest(places, place => {
    expected = @close[place.page]?.start else alignment.expected(texts.pages[place.page].start)
    (place.start - expected).abs()
  })
}

// The places where a page that doesn't stay could keep its lines. It goes out anyway, so it mustn't
// draw any scene away from its own pages, and has to be still among the text that was around it.
fn Found.still_in_context(
  self,
  staying: [Place],
  texts: Texts,
  alignment: Alignment,
) -> List<Place> {
  @places.filter(place => {
    can_join(place, staying) and alignment.reaches(texts.pages[place.page], place.span())
  })
}

fn can_join(place: Place, chain: [Place]) -> Bool {
  next = chain.get(chain.partition_point(other => other.precedes(place))) else return true
  place.precedes(next)
}

fn pages_at(places: [Place]) -> Set<Size> { Set.of(places.map(place => place.page)) }
