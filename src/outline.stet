// A draft's scenes, and the gaps between them where notices go. A gap has the position of the scene
// that follows it, and there's one more at the end.
import ./numbering { comes_before }
import ./script { Paragraph, scene_numbers, scenes_of }

pub type Outline {
  pub readonly numbers: List<Text>,
  scenes: List<List<Paragraph>>,
  positions: Map<Text, Size>,
  is_new: List<Bool>,  // A scene that has come back isn't new, since its notice was issued.
}

pub data Notice { paragraph: Paragraph, gap: Size }

// `old_numbers` are those of the issued scenes and notices.
pub fn Outline.new(draft: [Paragraph], old_numbers: [Text]) -> Outline {
  (numbers, issued) = (scene_numbers(draft), Set<Text>.of(old_numbers))
  var positions = Map<Text, Size>()
  for at, number in numbers { positions[number] = at }

  is_new = numbers.map(number => not issued.has(number))
  Outline { numbers, scenes: scenes_of(draft), positions, is_new }
}

// It's none for a scene that's cut.
pub fn Outline.position_of(self, number: Str) -> Size? { @positions.get(number) }

// Whether the scene after this gap is one that has been issued.
pub fn Outline.has_issued_scene(self, gap: Size) -> Bool { @is_new.get(gap) == false }

// Goes back from a gap to just after the last issued scene, or to the start.
pub fn Outline.before_new_scenes(self, gap: Size) -> Size {
  (@is_new[..gap].find_last(false) else -1) + 1
}

// New scenes go on either side of a notice by their numbers. So from the first gap that it could
// have, the notice for this number passes each new scene that's lower.
pub fn Outline.after_lower_numbers(self, first_gap: Size, number: Str) -> Size {
  var gap = first_gap
  while @is_new.get(gap) == true and comes_before(@numbers[gap], number) { gap += 1 }
  gap
}

// The draft with these notices. Those that share a gap keep their order.
pub fn Outline.text_with(self, notices: [Notice]) -> List<Paragraph> {
  var gaps = List.filled(@scenes.size + 1, List<Paragraph>())
  for notice in notices { gaps[notice.gap].push(notice.paragraph) }

  var text = List<Paragraph>()
  for at, in_gap in gaps {
    text.extend(in_gap)
    if @scenes.get(at) is some(scene) { text.extend(scene) }
  }

  text
}
