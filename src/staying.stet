// When scenes have changed places, decides which of them count as having stayed. Notices stay among
// those, so a wrong choice would take a notice off a page that's otherwise unchanged.
import diff
import ./chains
import ./cues
import ./numbering { comes_before }
import ./ordering { those_in_order }
import ./page_scenes { scene_spans }
import ./script { Page, Paragraph, Span, paragraphs_of, scene_numbers, scenes_of }
import ./sure_places
import ./texts { Texts }
import ./wrapping { words_by_page, words_of_paragraphs }

// A scene that's in both texts, by its position among the scenes of each.
pub data Survivor { before: Size, after: Size }

pub data Staying {
  scenes: List<Survivor>,  // in order. Any other that's in both texts has changed places with one.
  pages: Set<Size> = Set(),  // those that the scenes were chosen to keep, if there was a choice
}

// `old_numbers` are those of the issued scenes and notices.
pub fn find(previous: [Page], old_numbers: [Text], draft: [Paragraph]) -> Staying {
  new_numbers = scene_numbers(draft)
  surviving = surviving_scenes(old_numbers, new_numbers)
  unmoved = in_order(surviving)
  has_notices = surviving.size < old_numbers.size
  if unmoved.size == surviving.size or not has_notices { return Staying { scenes: unmoved } }

  var matched = List<Survivor>()
  for change in diff.items(old_numbers, new_numbers) {
    if change is :same(before, after) { matched.push(Survivor { before, after }) }
  }

  text = with_notices_in_tow(previous, old_numbers, draft)
  pages = pages_to_keep(previous, text, Set.of(surviving.map(scene => old_numbers[scene.before])))
  anchored = scenes_on(pages, previous)
  preferred = surviving.filter(scene => anchored.has(scene.before))
  Staying { scenes: in_order(preferred + matched + surviving), pages }
}

fn surviving_scenes(old_numbers: [Text], new_numbers: [Text]) -> List<Survivor> {
  var places = Map<Text, Size>(), surviving = List<Survivor>()
  for after, number in new_numbers { places[number] = after }
  for before, number in old_numbers {
    if places.get(number) is some(after) { surviving.push(Survivor { before, after }) }
  }

  surviving
}

fn in_order(candidates: [Survivor]) -> List<Survivor> {
  those_in_order(candidates, scene => (scene.before, scene.after))
}

// The positions of as many pages as can stay in this text, cue and all.
fn pages_to_keep(previous: [Page], text: [Paragraph], surviving: Set<Text>) -> Set<Size> {
  (old_words, spans) = words_by_page(previous.map(page => {
    if has_only_notices(page) { Page { ..page, lines: [] } } else { page }
  }))

  new_words = words_of_paragraphs(text)
  texts = Texts { pages: spans, old_words, new_words }

  // A page whose words have turned up in another scene says nothing about its own. A new heading or
  // a lost one only splits or joins scenes, so it doesn't make another.
  old_scenes = scene_spans(old_words).filter(((number, _)) => surviving.has(number))
  new_scenes = scene_spans(new_words).filter(((number, _)) => surviving.has(number))
  places = sure_places.find(texts).filter(place => {
    start = spans[place.page].start
    first =
      old_words[start..].find_where(word => word.kind is not :omitted) else panic("it has text")
    number_at(old_scenes, start + first) == number_at(new_scenes, place.start + first)
  })

  same_cue = cues.unchanged_at(places, texts)

  // A stock reply of a scene that was cut can match by chance, so it doesn't win a tie.
  homes = page_scenes.find(texts)
  chain = chains.longest(same_cue, place => if homes[place.page].after.size() > 0 { 0 } else { 1 })
  Set<Size>.of(chain.map(place => place.page))
}

// The number of the last of these scenes to start by this word.
fn number_at(scenes: [(Text, Span)], word: Size) -> Text? {
  copy (try scenes.get(scenes.partition_point(((_, span)) => span.start <= word) - 1)).0
}

// The positions of the issued scenes that have text on these pages.
fn scenes_on(kept: Set<Size>, previous: [Page]) -> Set<Size> {
  var anchored = Set<Size>(), scene_count = 0
  for index, page in previous {
    for line in page.lines {
      if line.opens_scene() { scene_count += 1 }
      if kept.has(index) and scene_count > 0 { anchored.add(scene_count - 1) }
    }
  }

  anchored
}

// Such a page stays among whichever scenes do, so it has no say in choosing them.
fn has_only_notices(page: Page) -> Bool { page.lines.all(line => line.kind is :omitted) }

// The draft as it would be if each notice went along with the scene that it shares a page with. So
// it has each page with a notice that could stay, provided that its scene does.
fn with_notices_in_tow(
  previous: [Page],
  old_numbers: [Text],
  draft: [Paragraph],
) -> List<Paragraph> {
  (numbers, known) = (scene_numbers(draft), Set<Text>.of(old_numbers))
  var places = Map<Text, Size>()
  for at, number in numbers { places[number] = at }

  // For each gap between scenes, the notices that go with the one before, and with the one after.
  var behind = List.filled(numbers.size + 1, List<Paragraph>()), in_front = copy behind
  var last_gap: Size = 0
  for page in previous {
    if has_only_notices(page) { continue }
    paragraphs = paragraphs_of([page])
    for at, paragraph in paragraphs {
      number = paragraph.scene_number() else continue
      if places.get(number) is some(place) {
        last_gap = place + 1
      } else if paragraph.kind is :omitted {
        next = paragraphs[at..].filter_map(later => places.get(try later.scene_number())).first()
        var gap = last_gap
        if next is some(place) {
          gap = (numbers[..place].find_last_where(other => known.has(other)) else -1) + 1
        }

        // New scenes go by their numbers, even between a notice and the rest of its page.
        while numbers.get(gap) is some(added)
            and not known.has(added)
            and comes_before(added, number) {
          gap += 1
        }

        edit notices = if next is none { behind[gap] } else { in_front[gap] }
        notices.push(paragraph)
      }
    }
  }

  var text = List<Paragraph>()
  for gap, scene in scenes_of(draft) + [[]] { text.append(behind[gap] + in_front[gap] + scene) }
  text
}
