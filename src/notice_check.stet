// Checks an issue's notices. It sees only the texts, and not how the notices were placed.
import ./numbering { comes_before }
import ./script { Paragraph, scene_numbers }

// Each issued scene that the draft leaves out has one notice, in the order that the scenes had, and
// there's no other. A notice that has gone out keeps its wording.
pub fn marks_cut_scenes(text: [Paragraph], issued: [Paragraph], draft: [Paragraph]) -> Bool {
  remaining = Set<Text>.of(scene_numbers(draft))
  owed: List<Text> = issued.filter_map(opening => {
    number = try opening.scene_number()
    if remaining.has(number) { return none }
    if opening.kind is :omitted { copy opening.text } else { "{number} OMITTED" }
  })

  text.filter(paragraph => paragraph.kind is :omitted).map(notice => notice.text) == owed
}

// Whether each notice stands where its scene did, given that they're the right notices.
pub fn are_in_place(text: [Paragraph], issued: [Paragraph]) -> Bool {
  are_between_scenes(text)
    and new_scenes_go_by_number(text, issued)
    and only_moved_scenes_pass(text, issued)
}

fn are_between_scenes(text: [Paragraph]) -> Bool {
  every at in 1..text.size {
    text[at - 1].kind is not :omitted or text[at].scene_number() is not none
  }
}

fn new_scenes_go_by_number(text: [Paragraph], issued: [Paragraph]) -> Bool {
  known = Set<Text>.of(scene_numbers(issued))
  openings = text.filter(paragraph => paragraph.scene_number() is not none)
  numbers = scene_numbers(openings)
  for at in 1..openings.size {
    (first, second) = (numbers[at - 1], numbers[at])
    if openings[at].kind is :omitted and not known.has(first) {
      if not comes_before(first, second) { return false }
    } else if openings[at - 1].kind is :omitted and not known.has(second) {
      if comes_before(second, first) { return false }
    }
  }

  true
}

// A scene that was issued and is still in the script, with its position in each text.
type Survivor { before: Size, after: Size, has_passed_notice: Bool }

// A scene only gets to the other side of a notice by changing places with a scene that doesn't.
fn only_moved_scenes_pass(text: [Paragraph], issued: [Paragraph]) -> Bool {
  scenes = survivors(text, issued)
  scenes.all(scene => {
    not scene.has_passed_notice
      or scenes.any(other => not other.has_passed_notice and not are_in_order(scene, other))
  })
}

fn are_in_order(first: Survivor, second: Survivor) -> Bool {
  (first.before - second.before).sign() == (first.after - second.after).sign()
}

fn survivors(text: [Paragraph], issued: [Paragraph]) -> List<Survivor> {
  // Each scene's position in the new text, and how many notices are in front of it there.
  var places = Map<Text, (Size, Size)>(), notice_count: Size = 0
  for at, paragraph in text {
    number = paragraph.scene_number() else continue
    if paragraph.kind is :omitted { notice_count += 1 } else { places[number] = (at, notice_count) }
  }

  var scenes = List<Survivor>(), cut_count = 0
  for before, number in scene_numbers(issued) {
    if places.get(number) is some((after, notices_in_front)) {
      scenes.push(Survivor { before, after, has_passed_notice: notices_in_front != cut_count })
    } else {
      cut_count += 1
    }
  }

  scenes
}
