// Leaves a notice where a scene was cut.
import ./script { Page, Paragraph, comes_before, leading_number, paragraphs_of, scene_numbers }
import ./staying { Scene }

// The draft, with a notice for each scene of the issued script that it leaves out.
pub fn with_notices(previous: [Page], draft: [Paragraph]) -> List<Paragraph> {
  issued = paragraphs_of(previous)
  old_scenes = scenes_of(issued)
  new_scenes = scenes_of(draft)
  old_numbers = scene_numbers(issued)
  new_numbers = scene_numbers(draft)
  known = Set<Text>.of(old_numbers)
  remaining = Set<Text>.of(new_numbers)
  page_openers = notices_that_open_pages(previous)

  // A notice keeps its place among the scenes that stay.
  var text = List<Paragraph>(), old_done: Size = 0, new_done: Size = 0
  end = Scene { before: old_scenes.size, after: new_scenes.size }
  for next in staying.scenes(previous, old_numbers, draft) + [end] {
    var waiting = Deque<Size>()
    for cut in old_done..next.before {
      if not remaining.has(old_numbers[cut]) { waiting.push_back(cut) }
    }

    for added in new_done..next.after {
      // A new scene goes among the notices by its number. One that has moved here goes in at a page
      // break, so that it parts no notice from its page.
      while waiting.first() is some(cut) {
        goes_in_front = if known.has(new_numbers[added]) {
          page_openers.has(old_numbers[cut])
        } else {
          comes_before(new_numbers[added], old_numbers[cut])
        }

        if goes_in_front { break }
        text.push(notice(old_scenes[cut][0], old_numbers[cut]))
        _ = waiting.pop_front()
      }

      text.extend(new_scenes[added])
    }

    for cut in waiting { text.push(notice(old_scenes[cut][0], old_numbers[cut])) }
    if new_scenes.get(next.after) is some(scene) { text.extend(scene) }
    (old_done, new_done) = (next.before + 1, next.after + 1)
  }

  text
}

fn notices_that_open_pages(pages: [Page]) -> Set<Text> {
  var numbers = Set<Text>()
  for page in pages {
    if page.lines.first() is some(line) and line.kind is :omitted {
      numbers.add(leading_number(line.text))
    }
  }

  numbers
}

// Each scene starts with its heading, or is just a notice.
fn scenes_of(text: [Paragraph]) -> List<List<Paragraph>> {
  var scenes = List<List<Paragraph>>()
  for paragraph in text {
    if paragraph.scene_number() is not none { scenes.push([]) }

    // The old writer allows a title before the first scene, which belongs to none.
    if not scenes.is_empty() { scenes[scenes.size - 1].push(paragraph) }
  }

  scenes
}

// A notice that has been issued keeps its wording, so that its page doesn't change.
fn notice(opening: Paragraph, number: Str) -> Paragraph {
  if opening.kind is :omitted {
    opening
  } else {
    Paragraph { kind: :omitted, text: "{number} OMITTED" }
  }
}
