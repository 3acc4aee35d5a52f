import ./draft
import ./script { Paragraph }
import ./wrapping { words_of_paragraphs }

// Shows the new text's words, with a bar where a break in front of the old text's `word` has gone.
fn moved_break(before: Str, word: Str, after: Str) -> Text {
  old_words = words_of_paragraphs(draft.parse(before))
  new_words = words_of_paragraphs(draft.parse(after))
  old_at = old_words.find_where(each_word => each_word.printed() == word) else panic("no such word")

  var shown = new_words.map(each_word => copy each_word.printed())
  shown.insert(Alignment.of_words(old_words, new_words).page_break(old_at), "|")
  shown.join(" ")
}

test "a break follows its text, and what's added there goes in front of it" {
  expect moved_break("#1\na\nb c", "b", "#1\nx\na\ny\nb c") == "1 x a y | b c"
  expect moved_break("#1\na\nb c", "c", "#1\nb c") == "1 b | c"
}

test "rewritten paragraphs stay on their side of a break" {
  expect moved_break("#1\na\nb\nc", "b", "#1\nx x x\ny\nz") == "1 x x x | y z"
  expect moved_break("#1\na b\nc", "b", "#1\nx a b\nc") == "1 x a b | c"
}

test "a name isn't matched without its speech" {
  expect moved_break("#1\n@A\na\n@A\n(es)\nb", "(es)", "#1\n@A\n(es)\nb") == "1 A | (es) b"
}

test "a break in text that was cut goes to the cut" {
  expect moved_break("#1\na\nb\nc", "b", "#1\nc") == "1 | c"
  expect moved_break("#1\na\nb", "b", "#1") == "1 |"
}

test "a notice takes its heading's place" {
  old_words = words_of_paragraphs(draft.parse("#1\na\nb\nc\n#2 EV\nd"))
  notice = Paragraph { kind: :omitted, text: "2 OMITTED" }
  new_words = words_of_paragraphs(draft.parse("#1") + [notice])
  expect Alignment.of_words(old_words, new_words).page_break(4) == 1
}
