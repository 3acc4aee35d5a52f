import random
import ./draft
import ./wrapping { words_of_paragraphs }

fn words_of(text: Str) -> List<Piece> { words_of_paragraphs(draft.parse("#1\n{text}")) }

fn joined(words: [Piece], span: Span) -> Text {
  words[span.start..span.end].map(word => copy word.printed()).join(" ")
}

// Shows each change as [removed>added].
fn shown(before: Str, after: Str) -> Text {
  (old_words, new_words) = (words_of(before), words_of(after))
  between(old_words, new_words)
    .map(change => "[{joined(old_words, change.removed)}>{joined(new_words, change.added)}]")
    .join("")
}

test shown {
  "a b c", "a b c"               => ""
  "a b c d e", "a x c e f"       => "[b>x][d>][>f]"
  "a b c", "a  b c"              => "[b>b]"
  "a b c", "a\nb c"              => "[b>b]"
  "@A\na\nb", "@A\na\n\nb"       => "[b>b]"
  "a b\nc d e f", "c d e f\na b" => "[a b>][>a b]"
}

test "a speech that's added or removed has its own name, and its own first and last words" {
  (first, last) = ("@A\nben geldim dedi\n", "@A\nben gittim dedi\n")
  (short, long) = (first + last, first + "@A\nben kaldım dedi\n" + last)
  expect shown(short, long) == "[>A ben kaldım dedi]"
  expect shown(long, short) == "[A ben kaldım dedi>]"
  expect shown("x\n{short}y", "z\n{long}w") == "[x>z][>A ben kaldım dedi][y>w]"
  expect shown("@A\nben geldim", "@A\nben kaldım\nben geldim") == "[>ben kaldım]"
}

type Word = a | b | opening

fn pieces(words: [Word]) -> List<Piece> {
  words.map(word => Piece { kind: :action, text: word.name, continues: word is not :opening })
}

test "making the changes gives the new text" (before: List<Word>, after: List<Word>) {
  var words = pieces(before)
  new_words = pieces(after)
  for change in between(pieces(before), new_words) {
    kept = words[change.added.start + change.removed.size()..]
    words = words[..change.added.start] + new_words[change.added.start..change.added.end] + kept
  }

  expect words == new_words
}

// Words from a vocabulary of this size.
fn babble(edit rng: random.Rng, count: Size, vocabulary: Size) -> List<Piece> {
  var words = List<Piece>()
  for _ in 0..count {
    words.push(Piece { kind: :speech, text: " w{rng.below(vocabulary)}", continues: true })
  }

  words
}

const new_word = Piece { kind: :speech, text: " yeni", continues: true }

test "a speech isn't matched with the text that's cut or added around it" {
  var rng = random.new(1)
  around = each(30, 3000)
  speech = babble(edit rng, 200, 20)
  long = babble(edit rng, around, 20) + speech + babble(edit rng, around, 20)
  edited = speech[..100] + [new_word] + speech[101..]
  expect between(long, edited).map(change => change.added.size()) == [0, 1, 0]
  expect between(edited, long).map(change => change.removed.size()) == [0, 1, 0]
}

fn with_every(step: Size, words: [Piece]) -> List<Piece> {
  List.filled_by(words.size, at => if at % step == 0 { new_word } else { words[at] })
}

fn added_count(changes: [Change]) -> Int { changes.sum(change => change.added.size()) }

// Dense changes among just two words can be read in many ways, and any of those will do.
test "thousands of small changes stay small, though the words repeat" {
  var rng = random.new(1)
  (vocabulary, step) = each((1, 3), (1, 10), (2, 10), (2, 200), (20, 3), (20, 200), (5000, 3))
  before = babble(edit rng, 20_000, vocabulary)
  expect added_count(between(before, with_every(step, before))) == before.size.ceil_div(step)
}

test "a phrase that moves doesn't outweigh more words that stay between small changes" {
  var rng = random.new(1)
  (moved, rest) = (babble(edit rng, 20, 5000), babble(edit rng, 300, 5000))
  expect added_count(between(moved + rest, with_every(3, rest) + moved)) == 100 + 20
}
