fn speech_lines(text: Str) -> List<Piece> {
  wrap(words_of_paragraphs([Paragraph { kind: :speech, text }]))
}

fn wrapped(text: Str) -> List<Text> { speech_lines(text).map(line => line.text) }

test "a line is measured in characters, without the spaces at which it wraps" {
  full = "ş".repeat(33) + " ı"
  expect wrapped("{full}  {full} ğ") == [full, "  {full}", " ğ"]
}

test "a word that's wider than its column is split" {
  expect wrapped("a {"ç".repeat(36)} b") == ["a", " {"ç".repeat(35)}", "ç b"]
}

type Length = Int where 1 <= it <= 80

test "lines keep the text and its words exactly" (words: List<(Length, Bool)>) {
  var text = "x"
  for (length, has_two_spaces) in words {
    text.add(if has_two_spaces { "  " } else { " " })
    text.add("ö".repeat(length))
  }

  lines = speech_lines(text)
  expect wrapped(text).join("") == text
  expect lines.all(line => line.printed().char_count() <= 35)
  expect words_of_lines(lines) == words_of_paragraphs([Paragraph { kind: :speech, text }])
}
