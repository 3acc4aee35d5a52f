// Checks that no page goes out which could have stayed. It sees only the script before and after,
// and compares words, so it doesn't matter how a page was rewrapped, shifted or renumbered.
import ./chains { Place, is_chain }
import ./cues { Cues, keeps_cue }
import ./labels { Label }
import ./script { Page, Span }
import ./sure_places { is_unmistakable }
import ./texts { Texts }
import ./wrapping { words_by_page, words_of_lines }

// Whether a sheet has just the cue and the words of the page that it replaces.
pub fn repeats_page(sheet: Page, previous: [Page], old_cues: Cues, new_cues: Cues) -> Bool {
  old_cues.on(sheet.label) == new_cues.on(sheet.label) and previous.any(page => {
    page.label == sheet.label and words_of_lines(page.lines) == words_of_lines(sheet.lines)
  })
}

pub fn keeps_most_pages(previous: [Page], pages: [Page]) -> Bool {
  if previous.is_empty() { return true }

  (old_words, old_spans) = words_by_page(previous)
  (new_words, new_spans) = words_by_page(pages)
  is_most(kept_places(previous, pages, new_spans), Texts { pages: old_spans, old_words, new_words })
}

// The earlier pages that have text and are still there, and where each is among the new words.
fn kept_places(previous: [Page], pages: [Page], new_spans: [Span]) -> List<Place> {
  var positions = Map<Label, Size>(), kept = List<Place>()
  for at, page in pages { positions[page.label] = at }
  for index, page in previous {
    if not page.lines.is_empty() and positions.get(page.label) is some(at) and pages[at] == page {
      kept.push(Place { page: index, start: new_spans[at].start, end: new_spans[at].end })
    }
  }

  kept
}

fn is_most(kept: [Place], texts: Texts) -> Bool {
  // There's no way to have more pages stay, whether beside these or in place of some of them.
  claim every other: List<Place> {
    if result and is_chain(other, other) and every place in other {
      kept.has(place) or (is_unmistakable(place, texts) and keeps_cue(place, texts))
    } {
      other.size <= kept.size
    }
  }

  found = sure_places.find(texts)
  places = cues.unchanged_at(found, texts) + kept
  chains.longest(places, _ => 0).size <= kept.size
}
