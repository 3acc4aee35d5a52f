import random
import ./draft
import ./notice_check { are_in_place, marks_cut_scenes }
import ./paging { first_pages }
import ./shoots { last_sheets, three_pages }

// Takes drafts as lists of scene numbers, and shows the last one with its notices in brackets.
pub fn after_drafts(drafts: [Str]) -> Text {
  var text = List<Paragraph>()
  for numbers in drafts {
    text = with_notices(
      first_pages(text),
      draft.parse(numbers.words().map(number => "#{number}\nx\n").join("")),
    )
  }

  text
    .filter_map(paragraph => {
      number = try paragraph.scene_number()
      if paragraph.kind is :omitted { "[{number}]" } else { "{number}" }
    })
    .join(" ")
}

test "a cut scene leaves a notice, wherever it was" {
  expect after_drafts(["1 2 3 4 5", "2 4"]) == "[1] 2 [3] 4 [5]"
  expect after_drafts(["1 2", "7"]) == "[1] [2] 7"
}

test "a notice stays until its scene comes back" {
  expect after_drafts(["1 2 3", "1 3", "1"]) == "1 [2] [3]"
  expect after_drafts(["1 2 3", "1", "1 3"]) == "1 [2] 3"
}

test "new scenes go on either side of a notice by their numbers" {
  expect after_drafts(["9 10 11", "9 9A 10A 11"]) == "9 9A [10] 10A 11"
  expect after_drafts(["9 10 11", "9 11", "9 9A 10A 11"]) == "9 9A [10] 10A 11"
}

test "a scene that moves leaves no notice, and doesn't take one along" {
  expect after_drafts(["1 2 3 4 5", "1 2 4 5", "1 4 5 2"]) == "1 [3] 4 5 2"
}

test "a scene that was issued on the wrong side of a notice stays there" {
  issued = draft.parse("#2/10") + [Paragraph { kind: :omitted, text: "2/9 OMITTED" }]
  expect with_notices(first_pages(issued), issued[..1]) == issued
}

test "an issued notice keeps its wording" {
  issued = Paragraph { kind: :omitted, text: "1 İPTAL" }
  expect with_notices(first_pages([issued]), draft.parse("#2"))[0] == issued
}

test "a notice goes if its scene is there, however the notice has its number" {
  issued = [Paragraph { kind: :omitted, text: "1.İÇ. OMITTED" }] + draft.parse("#1.DIŞ. EV")
  expect with_notices(first_pages(issued), issued[1..]) == issued[1..]
}

test "a cut scene leaves a notice and blank pages, which go out once" {
  expect last_sheets([three_pages, "#1 a b"]) == "2[2 OMITTED] 3[]"
  expect last_sheets([three_pages, "#1 a b", "#1 a x"]) == "1[1,a,x]"
}

test "a scene that comes back fills its old pages" {
  expect last_sheets([three_pages, "#1 a b", three_pages]) == "2[2,c,d] 3[e,f,g]"
}

test "a scene that moves doesn't part a notice from the end of its page" {
  first = "#1 a b #2 c d e #3 x #4 p q"
  second = "#1 a b #2 c d e #4 p q"  // 1[1,a,b] 2[2,c,d] 3[e,3 OMITTED] 4[4,p,q]
  expect last_sheets([first, second, "#2 c d e #1 a b #4 p q"]) == "1[] 3A[1,a,b]"
}

test "a scene that moves doesn't part a notice from the top of its page" {
  first = "#1 a b #2 #3 p q r s #4 y z"
  second = "#1 a b #3 p q r s #4 y z"  // 1[1,a,b] 2[2 OMITTED,3,p] 3[q,r,s] 4[4,y,z]
  expect last_sheets([first, second, "#1 a b #4 y z #3 p q r s"]) == "1A[4,y,z] 4[]"
}

test "a new scene in front of one that moves doesn't part a notice from its page" {
  first = "#1 #2 @A s #3"
  second = "#2 @A s #3"  // 1[1 OMITTED,2] 2[A,s,3]
  expect last_sheets([first, second, "#1A x #3 #2 @A s"]) == "0A[1A,x,3] 2[A,s]"
}

type Number = Int where 1 <= it <= 12

fn headings(numbers: [Int]) -> List<Paragraph> {
  numbers.map(number => Paragraph { kind: :heading, text: "{number}" })
}

// The old writer lets a script have a scene's number twice, though a draft can't.
test "however scenes are cut, added and moved, the notices pass their check" (
  locked: List<Number>,
  drafts: [List<Number>; 3],
) {
  var issued = headings(locked.map(number => Int(number)))
  for numbers in drafts {
    scenes = headings(Set.of(numbers).map(number => Int(number)))
    text = with_notices(first_pages(issued, 3), scenes)
    expect text.filter(paragraph => paragraph.kind is not :omitted) == scenes
    expect marks_cut_scenes(text, issued, scenes) and are_in_place(text, issued)
    issued = text
  }
}

test "the notices are in place when more has changed than a diff looks at closely" {
  var numbers = List.filled_by(1500, at => at + 1), rng = random.new(1453)
  issued = headings(numbers)
  numbers.retain(number => number % 7 != 0)
  for first in 0..numbers.size - 4 by 4 { rng.shuffle(edit numbers[first..first + 4]) }
  expect are_in_place(with_notices(first_pages(issued), headings(numbers)), issued)
}
