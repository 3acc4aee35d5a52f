// Leaves a notice where a scene was cut.
import diff
import ./script { Paragraph, comes_before, scene_numbers }

// The draft, with a notice for each scene of the issued text that it leaves out.
pub fn with_notices(issued: [Paragraph], draft: [Paragraph]) -> List<Paragraph> {
  old_scenes = scenes_of(issued)
  new_scenes = scenes_of(draft)
  old_numbers = scene_numbers(issued)
  new_numbers = scene_numbers(draft)
  remaining = Set<Text>.of(new_numbers)

  // A notice keeps its place among the scenes that stay, and goes among new ones by number.
  var text = List<Paragraph>(), old_done: Size = 0, new_done: Size = 0
  end = Move { before: old_scenes.size, after: new_scenes.size }
  for next in staying_scenes(old_numbers, new_numbers) + [end] {
    var waiting = Deque<Size>()
    for cut in old_done..next.before {
      if not remaining.has(old_numbers[cut]) { waiting.push_back(cut) }
    }

    for added in new_done..next.after {
      while waiting.first() is some(cut) {
        if comes_before(new_numbers[added], old_numbers[cut]) { break }
        text.push(notice(old_scenes[cut][0], old_numbers[cut]))
        _ = waiting.pop_front()
      }

      text.extend(new_scenes[added])
    }

    for cut in waiting { text.push(notice(old_scenes[cut][0], old_numbers[cut])) }
    if new_scenes.get(next.after) is some(scene) { text.extend(scene) }
    (old_done, new_done) = (next.before + 1, next.after + 1)
  }

  text
}

// A scene's position among the issued scenes, and among the draft's.
type Move { before: Size, after: Size }

// The scenes that count as not having moved, in order. Any other scene that's in both lists has
// changed places with one of these.
fn staying_scenes(old_numbers: [Text], new_numbers: [Text]) -> List<Move> {
  var matched = List<Move>()
  for change in diff.items(old_numbers, new_numbers) {
    if change is :same(before, after) { matched.push(Move { before, after }) }
  }

  // A long diff may miss some.
  those_in_order(matched + moves(old_numbers, new_numbers))
}

fn moves(old_numbers: [Text], new_numbers: [Text]) -> List<Move> {
  var places = Map<Text, Size>(), all = List<Move>()
  for after, number in new_numbers { places[number] = after }
  for before, number in old_numbers {
    if places.get(number) is some(after) { all.push(Move { before, after }) }
  }

  all
}

// Takes each scene that's in order with those that were taken before it.
fn those_in_order(candidates: [Move]) -> List<Move> {
  var taken = List<Move>()
  for scene in candidates {
    at = taken.partition_point(other => other.before < scene.before)
    if at > 0 and taken[at - 1].after >= scene.after { continue }
    if at < taken.size and taken[at].after <= scene.after { continue }
    taken.insert(at, scene)
  }

  taken
}

// Each scene starts with its heading, or is just a notice.
fn scenes_of(text: [Paragraph]) -> List<List<Paragraph>> {
  var scenes = List<List<Paragraph>>()
  for paragraph in text {
    if paragraph.scene_number() is not none { scenes.push([]) }

    // The old writer allows a title before the first scene, which belongs to none.
    if not scenes.is_empty() { scenes[scenes.size - 1].push(paragraph) }
  }

  scenes
}

// A notice that has been issued keeps its wording, so that its page doesn't change.
fn notice(opening: Paragraph, number: Str) -> Paragraph {
  if opening.kind is :omitted {
    opening
  } else {
    Paragraph { kind: :omitted, text: "{number} OMITTED" }
  }
}
