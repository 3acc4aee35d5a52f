// Leaves a notice where a scene was cut.
//
// Notices stay among the scenes that haven't moved. Where scenes have changed places, that takes a
// trial, in which the notices are placed to suit their pages. Both placings pick the first gap that
// a notice could have, and go on from there by `Outline.after_lower_numbers`. They differ in this:
//
//                  the issue                            the trial
//   notices        one for each scene that's cut        those issued on a page with other text
//   first gap      after the last unmoved scene         beside the scene that shares its page
//   their order    as it was issued                     whatever their pages make it
import ./numbering { leading_number }
import ./outline { Notice, Outline }
import ./script { Page, Paragraph, paragraphs_of, scene_numbers }
import ./unmoved { Unmoved }

// The draft, with a notice for each scene of the issued script that it leaves out.
pub fn with_notices(previous: [Page], draft: [Paragraph]) -> List<Paragraph> {
  openings = paragraphs_of(previous).filter(paragraph => paragraph.scene_number() is not none)
  old_numbers = scene_numbers(openings)
  scenes = Outline(draft, old_numbers)
  fixed = unmoved.find(previous, old_numbers, scenes, () => {
    scenes.text_with(beside_their_pages(previous, scenes))
  })

  scenes.text_with(among_unmoved_scenes(previous, openings, scenes, fixed))
}

// `openings` are the issued headings and notices.
fn among_unmoved_scenes(
  previous: [Page],
  openings: [Paragraph],
  scenes: Outline,
  fixed: Unmoved,
) -> List<Notice> {
  opened_pages = pages_that_notices_open(previous)
  var notices = List<Notice>(), gap: Size = 0
  for at, number in scene_numbers(openings) {
    if scenes.position_of(number) is not none { continue }

    // Any issued scene between these two gaps has moved there.
    next = fixed.scenes.partition_point(scene => scene.before < at)
    first_gap = max(gap, (fixed.scenes.get(next - 1)?.after else -1) + 1)
    last_gap = fixed.scenes.get(next)?.after else scenes.numbers.size

    // Such a scene goes in at a page break, so that it parts no notice from its page.
    gap = match opened_pages.get(number) {
      none => scenes.after_lower_numbers(first_gap, number)
      some(page) if fixed.pages.has(page) => after_all_moved(first_gap, last_gap, number, scenes)
      some(_) => after_next_moved(first_gap, last_gap, number, scenes)
    }

    notices.push(Notice { paragraph: notice_for(openings[at], number), gap })
  }

  notices
}

// The notice's page is meant to stay, so even a new scene with a higher number doesn't stop it from
// passing every scene that has moved in.
fn after_all_moved(first_gap: Size, last_gap: Size, number: Str, scenes: Outline) -> Size {
  scenes.after_lower_numbers(max(first_gap, scenes.before_new_scenes(last_gap)), number)
}

// The notice passes the scenes that have moved in, as far as a new one with a higher number.
fn after_next_moved(first_gap: Size, last_gap: Size, number: Str, scenes: Outline) -> Size {
  var gap = scenes.after_lower_numbers(first_gap, number)
  while gap < last_gap and scenes.has_issued_scene(gap) {
    gap = scenes.after_lower_numbers(gap + 1, number)
  }

  gap
}

// By the number of each notice that's at the top of a page, that page's position.
fn pages_that_notices_open(pages: [Page]) -> Map<Text, Size> {
  var opened = Map<Text, Size>()
  for at, page in pages {
    if page.lines.first() is some(line) and line.kind is :omitted {
      opened[leading_number(line.text)] = at
    }
  }

  opened
}

// A notice that has been issued keeps its wording, so that its page doesn't change.
fn notice_for(opening: Paragraph, number: Str) -> Paragraph {
  if opening.kind is :omitted {
    opening
  } else {
    Paragraph { kind: :omitted, text: "{number} OMITTED" }
  }
}

// The trial. Each notice goes along with the next scene to start on its page, or else with the one
// that it follows. So each page with a notice could stay, provided that its scene does.
fn beside_their_pages(previous: [Page], scenes: Outline) -> List<Notice> {
  var behind = List<Notice>(), in_front = List<Notice>(), after_last_scene: Size = 0
  for page in previous {
    if page.has_only_notices() { continue }

    var waiting = List<Paragraph>()
    for paragraph in paragraphs_of([page]) {
      number = paragraph.scene_number() else continue
      if scenes.position_of(number) is some(position) {
        in_front.append(
          waiting.map(notice => placed(notice, scenes.before_new_scenes(position), scenes))
        )
        waiting.clear()
        after_last_scene = position + 1
      } else if paragraph.kind is :omitted {
        waiting.push(paragraph)
      }
    }

    behind.append(waiting.map(notice => placed(notice, after_last_scene, scenes)))
  }

  behind + in_front
}

fn placed(notice: Paragraph, first_gap: Size, scenes: Outline) -> Notice {
  Notice {
    paragraph: notice,
    gap: scenes.after_lower_numbers(first_gap, leading_number(notice.text)),
  }
}
