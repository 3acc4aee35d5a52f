// When scenes have changed places, decides which of them count as unmoved. Notices stay among
// those, so a wrong choice would take a notice off a page that's otherwise unchanged.
import diff
import ./chains
import ./cues
import ./ordering { those_in_order }
import ./outline { Outline }
import ./page_scenes { scene_spans }
import ./script { Page, Paragraph, Span }
import ./sure_places
import ./texts { Texts }
import ./wrapping { words_by_page, words_of_paragraphs }

// A scene that's in both texts, by its position among the scenes of each.
pub data ScenePosition { before: Size, after: Size }

// Any other scene that's in both texts has changed places with one of these.
pub data Unmoved {
  scenes: List<ScenePosition>,  // in order
  pages: Set<Size> = Set(),     // those that the scenes were chosen to keep, if there was a choice
}

// `old_numbers` are those of the issued scenes and notices. `trial_text` is the draft as it would
// be if each notice went along with its page, and is only made if there's a choice that matters.
pub fn find(
  previous: [Page],
  old_numbers: [Text],
  draft: Outline,
  trial_text: fn() -> List<Paragraph>,
) -> Unmoved {
  surviving = surviving_scenes(old_numbers, draft)
  scenes = in_order(surviving)
  has_notices = surviving.size < old_numbers.size
  if scenes.size == surviving.size or not has_notices { return Unmoved { scenes } }

  // The scenes of the pages that can stay are preferred, and then those that a diff matches.
  numbers = Set<Text>.of(surviving.map(scene => old_numbers[scene.before]))
  pages = pages_to_keep(previous, trial_text(), numbers)
  on_pages = scenes_on(pages, previous)
  preferred = surviving.filter(scene => on_pages.has(scene.before))
  matched = diff.items(old_numbers, draft.numbers).filter_map(change => {
    if change is :same(before, after) { ScenePosition { before, after } } else { none }
  })

  Unmoved { scenes: in_order(preferred + matched + surviving), pages }
}

fn surviving_scenes(old_numbers: [Text], draft: Outline) -> List<ScenePosition> {
  var surviving = List<ScenePosition>()
  for before, number in old_numbers {
    if draft.position_of(number) is some(after) { surviving.push(ScenePosition { before, after }) }
  }

  surviving
}

fn in_order(candidates: [ScenePosition]) -> List<ScenePosition> {
  those_in_order(candidates, scene => (scene.before, scene.after))
}

// The positions of as many pages as can stay in this text, cue and all.
fn pages_to_keep(previous: [Page], text: [Paragraph], surviving: Set<Text>) -> Set<Size> {
  // A page of notices stays among whichever scenes do, so it has no say in choosing them.
  (old_words, spans) = words_by_page(previous.map(page => {
    if page.has_only_notices() { Page { ..page, lines: [] } } else { page }
  }))

  new_words = words_of_paragraphs(text)
  texts = Texts { pages: spans, old_words, new_words }

  // A page whose words have turned up in another scene says nothing about its own. A new heading or
  // a lost one only splits or joins scenes, so it doesn't make another.
  old_scenes = scene_spans(old_words).filter(((number, _)) => surviving.has(number))
  new_scenes = scene_spans(new_words).filter(((number, _)) => surviving.has(number))
  places = sure_places.find(texts).filter(place => {
    start = spans[place.page].start
    first =
      old_words[start..].find_where(word => word.kind is not :omitted) else panic("it has text")
    number_at(old_scenes, start + first) == number_at(new_scenes, place.start + first)
  })

  same_cue = cues.unchanged_at(places, texts)

  // A stock reply of a scene that was cut can match by chance, so it doesn't win a tie.
  homes = page_scenes.find(texts)
  chain = chains.longest(same_cue, place => if homes[place.page].after.size() > 0 { 0 } else { 1 })
  Set<Size>.of(chain.map(place => place.page))
}

// The number of the last of these scenes to start by this word.
fn number_at(scenes: [(Text, Span)], word: Size) -> Text? {
  copy (try scenes.get(scenes.partition_point(((_, span)) => span.start <= word) - 1)).0
}

// The positions of the issued scenes that have text on these pages.
fn scenes_on(pages: Set<Size>, previous: [Page]) -> Set<Size> {
  var scenes = Set<Size>(), scene_count = 0
  for index, page in previous {
    for line in page.lines {
      if line.opens_scene() { scene_count += 1 }
      if pages.has(index) and scene_count > 0 { scenes.add(scene_count - 1) }
    }
  }

  scenes
}
