// Each word is a paragraph: 1 is a heading, [1] is its notice, and a letter is action.
fn text_of(words: Str) -> List<Paragraph> {
  words.words().map(word => match word[0] {
    '[' => Paragraph { kind: :omitted, text: "{word.trim_chars(ascii_set("[]"))} OMITTED" }
    '0'..='9' => Paragraph { kind: :heading, text: word }
    else => Paragraph { kind: :action, text: word }
  })
}

fn has_notices(issued: Str, text: Str) -> Bool {
  draft = text_of(text).filter(paragraph => paragraph.kind is not :omitted)
  marks_cut_scenes(text_of(text), text_of(issued), draft)
}

test has_notices {
  "1 2 3", "1 [2] 3"     => true
  "1 [2] 3", "1 [2] [3]" => true
  "1 [2] 3", "1 2 3"     => true
  "1 2 3", "1 3"         => false
  "1 [2] 3", "1 3"       => false
  "1 2 3", "1 [2] [2] 3" => false
  "1 2 3", "1 [3] [2]"   => false
  "1 [2] 3", "1 [2] 2 3" => false
}

test "a notice can't be worded in another way" {
  reworded = [Paragraph { kind: :omitted, text: "1 İPTAL" }]
  expect marks_cut_scenes(reworded, reworded, [])
  expect not marks_cut_scenes(reworded, text_of(each("1", "[1]")), [])
  expect not marks_cut_scenes(text_of("[1]"), reworded, [])
}

fn is_placed(issued: Str, text: Str) -> Bool { are_in_place(text_of(text), text_of(issued)) }

test "a notice stands between the scenes that were on either side of it" {
  expect is_placed("1 a 2 b 3 c", "1 a [2] 3 c")
  expect not is_placed("1 a 2 b 3 c", each("[2] 1 a 3 c", "1 [2] a 3 c", "1 a 3 c [2]"))
}

test "new scenes go on either side of a notice by their numbers" {
  expect is_placed("9 10 11", "9 9A [10] 10A 11")
  expect not is_placed("9 10 11", each("9 [10] 9A 10A 11", "9 9A 10A [10] 11"))
}

test "a scene that moves is no excuse for a notice to pass the others" {
  expect is_placed("1 2 [3] 4 5", "2 [3] 4 5 1")
  expect not is_placed("1 2 [3] 4 5", each("[3] 2 4 5 1", "2 4 [3] 5 1"))
}

test "of two scenes that change places, either may be the one that stays by the notice" {
  expect is_placed("1 [2] 3", each("[2] 3 1", "3 1 [2]"))
  expect not is_placed("1 [2] 3", "3 [2] 1")
}
