import random
import ./draft
import ./notice_check { are_in_place, marks_cut_scenes }
import ./paging { first_pages }

// Takes drafts as lists of scene numbers, and shows the last one with its notices in brackets.
fn after_drafts(drafts: [Str]) -> Text {
  var text = List<Paragraph>()
  for numbers in drafts {
    text = with_notices(
      first_pages(text),
      draft.parse(numbers.words().map(number => "#{number}\nx\n").join("")),
    )
  }

  text
    .filter_map(paragraph => {
      number = try paragraph.scene_number()
      if paragraph.kind is :omitted { "[{number}]" } else { "{number}" }
    })
    .join(" ")
}

test "a cut scene leaves a notice, wherever it was" {
  expect after_drafts(["1 2 3 4 5", "2 4"]) == "[1] 2 [3] 4 [5]"
  expect after_drafts(["1 2", "7"]) == "[1] [2] 7"
}

test "a notice stays until its scene comes back" {
  expect after_drafts(["1 2 3", "1 3", "1"]) == "1 [2] [3]"
  expect after_drafts(["1 2 3", "1", "1 3"]) == "1 [2] 3"
}

test "new scenes go on either side of a notice by their numbers" {
  expect after_drafts(["9 10 11", "9 9A 10A 11"]) == "9 9A [10] 10A 11"
  expect after_drafts(["9 10 11", "9 11", "9 9A 10A 11"]) == "9 9A [10] 10A 11"
}

test "a scene that moves leaves no notice, and doesn't take one along" {
  expect after_drafts(["1 2 3 4 5", "1 2 4 5", "1 4 5 2"]) == "1 [3] 4 5 2"
}

test "an issued notice keeps its wording" {
  issued = Paragraph { kind: :omitted, text: "1 İPTAL" }
  expect with_notices(first_pages([issued]), draft.parse("#2"))[0] == issued
}

test "a notice goes if its scene is there, however the notice has its number" {
  issued = [Paragraph { kind: :omitted, text: "1.İÇ. OMITTED" }] + draft.parse("#1.DIŞ. EV")
  expect with_notices(first_pages(issued), issued[1..]) == issued[1..]
}

// The notices that are left when a script with the first heading is given the second in its place.
fn notices_after(issued: Str, heading: Str) -> List<Text> {
  with_notices(first_pages(draft.parse("#{issued}")), draft.parse("#{heading}"))
    .filter(paragraph => paragraph.kind is :omitted)
    .map(paragraph => paragraph.text)
}

const sample_numbers: List<Text> = [
  "12", "12A", "12AB", "12Ç", "12/A", "12-B", "12.3", "12/10A", "120",
]

const settings: List<Text> = [
  "",
  ".",
  " İÇ. EV",
  "\u{a0}DIŞ. YOL",
  ".İÇ. EV",
  "-DIŞ/GECE",
  ") EV",
  ": A",
]

test "a scene is cut just when its number is gone, however the rest of its heading is written" {
  issued = each(sample_numbers)
  number = each(sample_numbers)
  for before in settings {
    for after in settings {
      owed: List<Text> = if number == issued { [] } else { ["{issued} OMITTED"] }
      expect notices_after(issued + before, number + after) == owed
    }
  }
}

type Number = Int where 1 <= it <= 12

fn headings(numbers: [Int]) -> List<Paragraph> {
  numbers.map(number => Paragraph { kind: :heading, text: "{number}" })
}

// The old writer lets a script have a scene's number twice, though a draft can't.
test "however scenes are cut, added and moved, the notices pass their check" (
  locked: List<Number>,
  drafts: [List<Number>; 3],
) {
  var issued = headings(locked.map(number => Int(number)))
  for numbers in drafts {
    scenes = headings(Set.of(numbers).map(number => Int(number)))
    text = with_notices(first_pages(issued, 3), scenes)
    expect text.filter(paragraph => paragraph.kind is not :omitted) == scenes
    expect marks_cut_scenes(text, issued, scenes) and are_in_place(text, issued)
    issued = text
  }
}

test "so they do when more has changed than a diff looks at closely" {
  var numbers = List.filled_by(1500, at => at + 1), rng = random.new(1453)
  issued = headings(numbers)
  numbers.retain(number => number % 7 != 0)
  for first in 0..numbers.size - 4 by 4 { rng.shuffle(edit numbers[first..first + 4]) }
  expect are_in_place(with_notices(first_pages(issued), headings(numbers)), issued)
}

// The alphabet that scene numbers go by, in both cases, and then two letters that it doesn't have.
const capitals = "ABCÇDEFGĞHIİJKLMNOÖPQRSŞTUÜVWXYZÂÉ"
const small_letters = "abcçdefgğhıijklmnoöpqrsştuüvwxyzâé"

// Runs of digits, in order. The last ones are too large for an Int.
const values: List<Text> = [
  "0", "1", "2", "9", "10", "11", "100", "99999999999999999999", "100000000000000000000",
]

type Value = Int where 0 <= it < 9
type Letter = Int where 0 <= it < 34
type Part = digits(Value, has_zero: Bool) | letter(Letter, is_small: Bool)

// Each part of a scene's number after the first, and a choice of what stands in front of it.
type Parts = List<(Part, u8)> where it.size <= 3

// The number as it's written, and the ranks of its parts, which say where it belongs.
fn scene_number(first: Value, parts: [(Part, u8)]) -> (Text, List<Int>) {
  var text = copy values[first], ranks: List<Int> = [first], was_alone = false
  for (part, choice) in parts {
    // Two runs of digits need a mark between them, and a letter after a mark has to stand alone.
    joins_digits = part is :digits(_, _) and text[text.size - 1].is_digit()
    has_mark = joins_digits or was_alone or choice % 2 == 0
    was_alone = has_mark and part is :letter(_, _)
    if has_mark { text.push("./-"[choice % 3]) }
    match part {
      :digits(value, has_zero) => {
        text.add("{if has_zero { "0" } else { "" }}{values[value]}")
        ranks.push(value)
      }
      :letter(letter, is_small) => {
        text.push_char((if is_small { small_letters } else { capitals }).char_list()[letter])
        ranks.push(values.size + letter)
      }
    }
  }

  (text, ranks)
}

test "a new scene goes in front of a notice just if its number is lower, however it's written" (
  first: Value,
  shared: Parts,
  endings: [Parts; 2],
) {
  (cut, cut_ranks) = scene_number(first, shared + endings[0])
  (added, added_ranks) = scene_number(first, shared + endings[1])
  if added_ranks == cut_ranks { return }

  expected = if added_ranks < cut_ranks { "{added} [{cut}]" } else { "[{cut}] {added}" }
  expect after_drafts([cut, added]) == expected
}

test "every letter has its place, in either case" {
  at = each(1..34)
  (lower, higher) = (each(capitals, small_letters), each(capitals, small_letters))
  (first, second) = ("1{lower.char_list()[at - 1]}", "1{higher.char_list()[at]}")
  expect after_drafts([first, second]) == "[{first}] {second}"
  expect after_drafts([second, first]) == "{first} [{second}]"
}

test "numbers that tie go by their leading digits, and then by their spelling" {
  (first, second) = each(("12A", "12a"), ("12/A", "12A"), ("1-2", "1.2"), ("7", "07"))
  expect after_drafts([first, second]) == "[{first}] {second}"
  expect after_drafts([second, first]) == "{first} [{second}]"
}

test "a scene that was issued on the wrong side of a notice stays there" {
  issued = draft.parse("#2/10") + [Paragraph { kind: :omitted, text: "2/9 OMITTED" }]
  expect with_notices(first_pages(issued), issued[..1]) == issued
}
