// Leaves a notice where a scene was cut.
import diff
import ./script { Paragraph, scene_numbers }

// The draft, with a notice for each scene of the issued text that it leaves out.
pub fn with_notices(issued: [Paragraph], draft: [Paragraph]) -> List<Paragraph> {
  old_scenes = scenes_of(issued)
  new_scenes = scenes_of(draft)
  old_numbers = scene_numbers(issued)
  new_numbers = scene_numbers(draft)
  remaining = Set<Text>.of(new_numbers)

  // A notice keeps its place among the scenes that haven't moved, and goes among new ones by
  // number.
  var text = List<Paragraph>(), waiting = Deque<Size>()
  for change in diff.items(old_numbers, new_numbers) {
    match change {
      :removed(before) => if not remaining.has(old_numbers[before]) { waiting.push_back(before) }
      :same(_, after) | :added(after) => {
        while waiting.first() is some(cut) {
          if change is :added(_) and comes_before(new_numbers[after], old_numbers[cut]) { break }
          text.push(notice(old_scenes[cut][0], old_numbers[cut]))
          _ = waiting.pop_front()
        }

        text.extend(new_scenes[after])
      }
    }
  }

  for cut in waiting { text.push(notice(old_scenes[cut][0], old_numbers[cut])) }
  text
}

// Each scene starts with its heading, or is just a notice.
fn scenes_of(text: [Paragraph]) -> List<List<Paragraph>> {
  var scenes = List<List<Paragraph>>()
  for paragraph in text {
    if paragraph.scene_number() is not none { scenes.push([]) }

    // The old writer allows a title before the first scene, which belongs to none.
    if not scenes.is_empty() { scenes[scenes.size - 1].push(paragraph) }
  }

  scenes
}

// A notice that has been issued keeps its wording, so that its page doesn't change.
fn notice(opening: Paragraph, number: Str) -> Paragraph {
  if opening.kind is :omitted {
    opening
  } else {
    Paragraph { kind: :omitted, text: "{number} OMITTED" }
  }
}

// 9 comes before 10, and 10 before 10A.
fn comes_before(first: Str, second: Str) -> Bool {
  digits = ascii_set("0123456789")
  (first.skip(0, digits), first) < (second.skip(0, digits), second)
}
