// Says which scene each issued page is in, and where the new text has the scene with that number.
import ./numbering { leading_number }
import ./script { Piece, Span }
import ./texts { Texts }

// A scene, as a span of the old words and a span of the new ones.
pub data PageScene { before: Span, after: Span }

// The scene in which each page starts. One that's gone from the new text has no words there.
pub fn find(texts: Texts) -> List<PageScene> {
  old_scenes = scene_spans(texts.old_words)
  new_scenes = Map<Text, Span>.of_pairs(scene_spans(texts.new_words))
  texts.pages.map(page => {
    at = old_scenes.partition_point(((_, span)) => span.start <= page.start)
    (number, before) = old_scenes[at - 1]
    PageScene { before, after: new_scenes.get(number) else Span { start: 0, end: 0 } }
  })
}

// Each scene's number and its words. The first entry is for any title, and has no number.
pub fn scene_spans(words: [Piece]) -> List<(Text, Span)> {
  var spans = List<(Text, Span)>(), number = "", start: Size = 0
  for at, word in words {
    if word.opens_scene() {
      spans.push((number, Span { start, end: at }))
      number = leading_number(word.text)
      start = at
    }
  }

  spans.push((number, Span { start, end: words.size }))
  spans
}
