// A scene's number shows in the notices: whether there is one, and which side a new scene goes on.
import ./draft
import ./notices { after_drafts, with_notices }
import ./paging { first_pages }
import ./shoots { last_sheets }

test "a scene isn't cut when its heading changes, though no space follows its number" {
  expect last_sheets(["#1.İÇ a", "#1.DIŞ a"]) == "1[1.DIŞ,a]"
}

// The notices that are left when a script with the first heading is given the second in its place.
fn notices_after(issued: Str, heading: Str) -> List<Text> {
  with_notices(first_pages(draft.parse("#{issued}")), draft.parse("#{heading}"))
    .filter(paragraph => paragraph.kind is :omitted)
    .map(paragraph => paragraph.text)
}

const sample_numbers: List<Text> = [
  "12", "12A", "12AB", "12Ç", "12/A", "12-B", "12.3", "12/10A", "120",
]

const settings: List<Text> = [
  "",
  ".",
  " İÇ. EV",
  "\u{a0}DIŞ. YOL",
  ".İÇ. EV",
  "-DIŞ/GECE",
  ") EV",
  ": A",
]

test "a scene is cut just when its number is gone, however the rest of its heading is written" {
  issued = each(sample_numbers)
  number = each(sample_numbers)
  for before in settings {
    for after in settings {
      owed: List<Text> = if number == issued { [] } else { ["{issued} OMITTED"] }
      expect notices_after(issued + before, number + after) == owed
    }
  }
}

// The alphabet that scene numbers go by, in both cases, and then two letters that it doesn't have.
const capitals = "ABCÇDEFGĞHIİJKLMNOÖPQRSŞTUÜVWXYZÂÉ"
const small_letters = "abcçdefgğhıijklmnoöpqrsştuüvwxyzâé"

// Runs of digits, in order. The last ones are too large for an Int.
const values: List<Text> = [
  "0", "1", "2", "9", "10", "11", "100", "99999999999999999999", "100000000000000000000",
]

type Value = Int where 0 <= it < 9
type Letter = Int where 0 <= it < 34
type Part = digits(Value, has_zero: Bool) | letter(Letter, is_small: Bool)

// Each part of a scene's number after the first, and a choice of what stands in front of it.
type Parts = List<(Part, u8)> where it.size <= 3

// The number as it's written, and the ranks of its parts, which say where it belongs.
fn scene_number(first: Value, parts: [(Part, u8)]) -> (Text, List<Int>) {
  var text = copy values[first], ranks: List<Int> = [first], was_alone = false
  for (part, choice) in parts {
    // Two runs of digits need a mark between them, and a letter after a mark has to stand alone.
    joins_digits = part is :digits(_, _) and text[text.size - 1].is_digit()
    has_mark = joins_digits or was_alone or choice % 2 == 0
    was_alone = has_mark and part is :letter(_, _)
    if has_mark { text.push("./-"[choice % 3]) }
    match part {
      :digits(value, has_zero) => {
        text.add("{if has_zero { "0" } else { "" }}{values[value]}")
        ranks.push(value)
      }
      :letter(letter, is_small) => {
        text.push_char((if is_small { small_letters } else { capitals }).char_list()[letter])
        ranks.push(values.size + letter)
      }
    }
  }

  (text, ranks)
}

test "a new scene goes in front of a notice just if its number is lower, however it's written" (
  first: Value,
  shared: Parts,
  endings: [Parts; 2],
) {
  (cut, cut_ranks) = scene_number(first, shared + endings[0])
  (added, added_ranks) = scene_number(first, shared + endings[1])
  if added_ranks == cut_ranks { return }

  expected = if added_ranks < cut_ranks { "{added} [{cut}]" } else { "[{cut}] {added}" }
  expect after_drafts([cut, added]) == expected
}

test "every letter of a scene's number has its place, in either case" {
  at = each(1..34)
  (lower, higher) = (each(capitals, small_letters), each(capitals, small_letters))
  (first, second) = ("1{lower.char_list()[at - 1]}", "1{higher.char_list()[at]}")
  expect after_drafts([first, second]) == "[{first}] {second}"
  expect after_drafts([second, first]) == "{first} [{second}]"
}

test "numbers that tie go by their leading digits, and then by their spelling" {
  (first, second) = each(("12A", "12a"), ("12/A", "12A"), ("1-2", "1.2"), ("7", "07"))
  expect after_drafts([first, second]) == "[{first}] {second}"
  expect after_drafts([second, first]) == "{first} [{second}]"
}
