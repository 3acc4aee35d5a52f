// Leaves a notice where a scene was cut.
import ./numbering { comes_before, leading_number }
import ./script { Page, Paragraph, paragraphs_of, scene_numbers, scenes_of }
import ./staying { Survivor }

// The draft, with a notice for each scene of the issued script that it leaves out.
pub fn with_notices(previous: [Page], draft: [Paragraph]) -> List<Paragraph> {
  issued = paragraphs_of(previous)
  old_scenes = scenes_of(issued)
  new_scenes = scenes_of(draft)
  old_numbers = scene_numbers(issued)
  new_numbers = scene_numbers(draft)
  known = Set<Text>.of(old_numbers)
  remaining = Set<Text>.of(new_numbers)
  page_openers = notices_that_open_pages(previous)
  kept = staying.find(previous, old_numbers, draft)

  // A notice keeps its place among the scenes that stay.
  var text = List<Paragraph>(), old_done: Size = 0, new_done: Size = 0
  end = Survivor { before: old_scenes.size, after: new_scenes.size }
  for next in kept.scenes + [end] {
    var waiting = Deque<Size>()
    for cut in old_done..next.before {
      if not remaining.has(old_numbers[cut]) { waiting.push_back(cut) }
    }

    last_moved = new_numbers[..next.after].find_last_where(number => known.has(number)) else -1
    for added in new_done..next.after {
      // A new scene goes among the notices by its number. One that has moved here goes in at a page
      // break, so that it parts no notice from its page, and nor do the new ones in front of it.
      while waiting.first() is some(cut) {
        opened = page_openers.get(old_numbers[cut])
        goes_in_front = if known.has(new_numbers[added]) {
          opened is not none
        } else {
          comes_before(new_numbers[added], old_numbers[cut])
            or (added < last_moved and opened is some(page) and kept.pages.has(page))
        }

        if goes_in_front { break }
        text.push(notice(old_scenes[cut][0], old_numbers[cut]))
        _ = waiting.pop_front()
      }

      text.extend(new_scenes[added])
    }

    for cut in waiting { text.push(notice(old_scenes[cut][0], old_numbers[cut])) }
    if new_scenes.get(next.after) is some(scene) { text.extend(scene) }
    (old_done, new_done) = (next.before + 1, next.after + 1)
  }

  text
}

// By each such notice's number, the position of its page.
fn notices_that_open_pages(pages: [Page]) -> Map<Text, Size> {
  var numbers = Map<Text, Size>()
  for at, page in pages {
    if page.lines.first() is some(line) and line.kind is :omitted {
      numbers[leading_number(line.text)] = at
    }
  }

  numbers
}

// A notice that has been issued keeps its wording, so that its page doesn't change.
fn notice(opening: Paragraph, number: Str) -> Paragraph {
  if opening.kind is :omitted {
    opening
  } else {
    Paragraph { kind: :omitted, text: "{number} OMITTED" }
  }
}
