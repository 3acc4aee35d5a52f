// When scenes have changed places, decides which of them count as having stayed. Notices stay among
// those, so a wrong choice would take a notice off a page that's otherwise unchanged.
import diff
import ./chains
import ./script { Page, Paragraph, Piece, leading_number, scene_numbers }
import ./sure_places
import ./wrapping { words_by_page, words_of_paragraphs }

// A scene's position among the issued scenes, and among the draft's.
pub data Scene { before: Size, after: Size }

// The scenes that stay, in order. Any other that's in both texts has changed places with one of
// these. `old_numbers` are those of the issued scenes and notices.
pub fn scenes(previous: [Page], old_numbers: [Text], draft: [Paragraph]) -> List<Scene> {
  new_numbers = scene_numbers(draft)
  surviving = surviving_scenes(old_numbers, new_numbers)
  in_order = those_in_order(surviving)
  has_notices = surviving.size < old_numbers.size
  if in_order.size == surviving.size or not has_notices { return in_order }

  var matched = List<Scene>()
  for change in diff.items(old_numbers, new_numbers) {
    if change is :same(before, after) { matched.push(Scene { before, after }) }
  }

  anchored = scenes_on_kept_pages(previous, draft)
  those_in_order(surviving.filter(scene => anchored.has(scene.before)) + matched + surviving)
}

fn surviving_scenes(old_numbers: [Text], new_numbers: [Text]) -> List<Scene> {
  var places = Map<Text, Size>(), surviving = List<Scene>()
  for after, number in new_numbers { places[number] = after }
  for before, number in old_numbers {
    if places.get(number) is some(after) { surviving.push(Scene { before, after }) }
  }

  surviving
}

// Takes each scene that's in order with those that were taken before it.
fn those_in_order(candidates: [Scene]) -> List<Scene> {
  var taken = List<Scene>()
  for scene in candidates {
    at = taken.partition_point(other => other.before < scene.before)
    if at > 0 and taken[at - 1].after >= scene.after { continue }
    if at < taken.size and taken[at].after <= scene.after { continue }
    taken.insert(at, scene)
  }

  taken
}

// The positions of the issued scenes that have text on a page which can stay, if its notices do.
fn scenes_on_kept_pages(previous: [Page], draft: [Paragraph]) -> Set<Size> {
  remaining = Set<Text>.of(scene_numbers(draft))
  (old_words, spans) = words_by_page(previous.map(page => {
    Page { ..page, lines: page.lines.filter(line => not is_lasting_notice(line, remaining)) }
  }))

  places = sure_places.find(spans, old_words, words_of_paragraphs(draft))
  kept = Set<Size>.of(chains.longest(places, _ => 0).map(place => place.page))

  var anchored = Set<Size>(), scene_count = 0
  for index, page in previous {
    for line in page.lines {
      if line.opens_scene() { scene_count += 1 }
      if kept.has(index) and scene_count > 0 { anchored.add(scene_count - 1) }
    }
  }

  anchored
}

// The page of a notice whose scene has come back can't stay.
fn is_lasting_notice(line: Piece, remaining: Set<Text>) -> Bool {
  line.kind is :omitted and not remaining.has(leading_number(line.text))
}
