import ./draft
import ./notice_check { are_in_place }
import ./paging { first_pages }
import ./script { paragraphs_of, scene_numbers }
import ./shoots { last_sheets, next_issue }

test "a notice stays on its page when more scenes, but fewer pages, move past it" {
  first = "#1 a b c d e f #2 x #3 #4 h"
  second = "#1 a b c d e f #3 #4 h"  // 1[1,a,b] 2[c,d,e] 3[f,2 OMITTED] 4[3,4,h]
  expect last_sheets([first, second, "#3 #4 h #1 a b c d e f"]) == "0A[3,4,h] 4[]"
}

test "a scene that's split as another moves past it keeps the notice on its last page" {
  first = "#1 a b c d e f #2 x #3 p q"
  second = "#1 a b c d e f #3 p q"  // 1[1,a,b] 2[c,d,e] 3[f,2 OMITTED] 4[3,p,q]
  expect last_sheets([first, second, "#3 p q #1 a #1A c d e f"]) == "1[3,p,q] 1A[1,a,1A] 4[]"
}

// The tests below try every place that the notices could have, to see whether another would keep
// more pages. They have their own way to find pages and cues. Each paragraph is one word, and so
// one line.

type Length = Int where 0 <= it <= 8
type Lengths = List<Length> where 3 <= it.size <= 6
type Height = Int where 5 <= it <= 9

// Scene numbers have two digits, so that new ones fit between them.
data Written { number: Size, speaker: Text, lines: List<Text> }

type Edit =
  | cut(scene: u8)
  | move(from: u8, to: u8)
  | add_scene(place: u8, number: u8)
  | add_first_line(scene: u8)
  | add_last_line(scene: u8)
  | add_stock_reply(scene: u8)
  | rename(scene: u8)

type Night = List<Edit> where it.size <= 4

// `id` hasn't been used before.
fn apply(change: Edit, edit scenes: List<Written>, id: Size) {
  count = scenes.size
  match change {
    :cut(at) => if count > 2 { _ = scenes.remove(at % count) }
    :move(from, to) => {
      scene = scenes.remove(from % count)
      scenes.insert(to % count, scene)
    }
    :add_scene(at, drawn) => {
      number = 11 + drawn % 70
      if count < 7 and scenes.all(scene => scene.number != number) {
        scenes.insert(at % (count + 1), Written { number, speaker: "A", lines: ["yeni{id}"] })
      }
    }
    :add_first_line(at) => scenes[at % count].lines.insert(0, "ek{id}")
    :add_last_line(at) => scenes[at % count].lines.push("ek{id}")
    :add_stock_reply(at) => scenes[at % count].lines.append(["evet", "evet"])
    :rename(at) => scenes[at % count].speaker = "B{id}"
  }
}

fn paragraphs(scene: Written) -> List<Paragraph> {
  speech = if scene.lines.is_empty() { "" } else { "@{scene.speaker}\n{scene.lines.join("\n")}" }
  draft.parse("#{scene.number}\n{speech}")
}

// Each way to put these notices between these scenes, with both in their order.
fn mixtures(scenes: [List<Paragraph>], notices: [Paragraph]) -> List<List<Paragraph>> {
  if scenes.is_empty() or notices.is_empty() { return [scenes.flat_map(scene => scene) + notices] }
  mixtures(scenes[1..], notices).map(rest => scenes[0] + rest)
    + mixtures(scenes, notices[1..]).map(rest => notices[..1] + rest)
}

// The check only compares a new scene's number with a notice that's right next to it. The rule also
// holds where other new scenes stand between the two.
fn goes_by_number(text: [Paragraph], issued: [Paragraph]) -> Bool {
  known = scene_numbers(issued)
  openings = text.filter(paragraph => paragraph.kind is :heading | :omitted)
  runs = openings.split_where(opening => opening.kind is :heading and known.has(opening.text))
  runs.all(run => every last in 0..run.size {
    every first in 0..last {
      run[first].kind == run[last].kind or run[first].text < run[last].text
    }
  })
}

fn starts_of(page: [Paragraph], text: [Paragraph]) -> List<Int> {
  List.filled_by(text.size, at => at).filter(at => text[at..].first_items(page.size) == page)
}

fn speaker_at(text: [Paragraph], at: Size) -> Text? {
  if text[at].kind is not :speech { return none }
  copy (try text[..at].last_where(paragraph => paragraph.kind is :speaker)).text
}

fn scene_at(text: [Paragraph], at: Size) -> Text? { copy try scene_numbers(text[..=at]).last() }

// Whether a new scene's number falls between two notices that are alone on this page.
fn must_be_split(page: [Paragraph], text: [Paragraph], issued: [Paragraph]) -> Bool {
  page.all(line => line.kind is :omitted) and scene_numbers(text).any(number => {
    not scene_numbers(issued).has(number) and page[0].text < number < page[page.size - 1].text
  })
}

// The most pages that can stay in their own scenes, of those whose words were issued just once.
fn most_that_stay(pages: [Page], text: [Paragraph]) -> Int {
  issued = paragraphs_of(pages)
  var best = List.filled(text.size + 1, 0)  // within the first so many lines
  for page in pages {
    lines = paragraphs_of([page])
    if lines.is_empty() or must_be_split(lines, text, issued) { continue }
    [was] = starts_of(lines, issued) else continue
    for _, start in reverse starts_of(lines, text) {
      if scene_at(text, start) != scene_at(issued, was) { continue }
      if speaker_at(text, start) != speaker_at(issued, was) { continue }
      if start > 0 and text[start - 1].kind is :speaker { continue }
      for end in start + lines.size..=text.size { best[end] = max(best[end], best[start] + 1) }
    }
  }

  best[text.size]
}

// Locks scenes of these lengths, and checks each night's issue.
fn check_shoot(lengths: [Length], nights: [List<Edit>], max_height: Size) {
  var scenes = List.filled_by(lengths.size, at => Written {
    number: 10 * (at + 1),
    speaker: "A",
    lines: List.filled_by(lengths[at], line => "söz{at}.{line}"),
  })

  var pages = first_pages(scenes.flat_map(paragraphs), max_height), id: Size = 0
  for edits in nights {
    for change in edits {
      id += 1
      apply(change, edit scenes, id)
    }

    text = scenes.flat_map(paragraphs)
    next = next_issue(pages, text, max_height).script.pages
    kept = pages.count(page => not page.lines.is_empty() and next.has(page))

    issued = paragraphs_of(pages)
    notices = paragraphs_of(next).filter(paragraph => paragraph.kind is :omitted)
    for other in mixtures(scenes.map(paragraphs), notices) {
      if are_in_place(other, issued) and goes_by_number(other, issued) {
        expect kept >= most_that_stay(pages, other)
      }
    }

    pages = next
  }
}

test "no other place for the notices would let more pages stay" (
  lengths: Lengths,
  cuts: [u8; 2],
  nights: [(u8, u8, Night); 4],
  max_height: Height,
) {
  first: List<Edit> = [:cut(cuts[0]), :cut(cuts[1])]
  later = nights.map(((from, to, more)) => [Edit.move(from, to)] + more)
  check_shoot(lengths, [first] + later, max_height)
}

test "the notices let the most pages stay when a page's stock replies turn up in another scene" {
  check_shoot(
    [1, 1, 0],
    [
      [:cut(0)],
      [:move(1, 0), :add_last_line(0), :add_stock_reply(1)],
      [:move(1, 0), :add_stock_reply(1)],
    ],
    5,
  )

  // The other scene is new.
  check_shoot(
    [1, 1, 1, 0],
    [
      [:cut(2), :cut(0)],
      [:move(1, 0), :add_stock_reply(1)],
      [:move(1, 0), :add_scene(2, 20), :add_stock_reply(2)],
    ],
    5,
  )

  // The page's own scene is cut.
  check_shoot(
    [3, 0, 0, 1, 1, 3],
    [
      [:cut(1), :cut(1)],
      [:cut(1), :add_stock_reply(1)],
      [:move(0, 2), :cut(0), :add_stock_reply(1)],
    ],
    5,
  )
}
