import ./draft
import ./script { Piece }
import ./wrapping { words_of_paragraphs }

fn words(text: Str) -> List<Piece> { words_of_paragraphs(draft.parse(text)) }

// `before` has a bar at each page break. Shows where each page starts in `after`, counting words.
fn starts(before: Str, after: Str) -> Text {
  var pages = List<Span>(), text = ""
  for part in before.split('|') {
    text.add(part)
    pages.push(Span { start: pages.last()?.end else 0, end: words(text).size })
  }

  (old_words, new_words) = (words(text), words(after))
  found = plan(Texts { pages, old_words, new_words }).intact
  found.map(place => if place is some(span) { "{span.start}" } else { "-" }).join(" ")
}

test "pages are found around an edit and around new text" {
  expect starts("#1\na|\nb|\nc", "#1\na\nx y\nc") == "0 - 4"
  expect starts("#1\na|\nb||\nc", "#1\na\nx\nb\nc") == "0 3 - 4"
}

test "a page inside a paragraph is found when the rest of the paragraph changes" {
  expect starts("#1\na b| c d| e", "#1\nx a b c d e y") == "- 4 6"
}

test "a page is found when its first speech also comes just before it" {
  expect starts("#1\n@A\nevet\n\nx|\n@A\nevet\n\nb", "#1\n@A\nevet\n\nb") == "- 1"
}

test "a short page that was cut doesn't take the same words from far away" {
  expect starts("#1\na|\nevet|\nb\nc\nd\nevet", "#1\nx\nb\nc\nd\nevet\ny") == "- - 2"
  expect starts("#1\na|\nevet|\nb\nc\nd\nevet\ne", "#1\nx\nb\nc\nd\nevet\ny") == "- - -"
}

test "a page is found when more text than its own has moved past it" {
  expect starts("#1\na\nb|\nc|\nd", "#1\nc\na\nb\nx") == "- 1 -"
}

test "an edit among identical pages changes only its own page" {
  expect starts("#1|\na\na|\na\na|\na\na", "#1\na\nx\na\na\na\na") == "0 - 3 5"
  expect starts("#1|\na\na|\na\na|\na\na", "#1\na\nx\na\na\ny\na") == "0 - 3 -"
}

test "a page that would follow a stranded name isn't kept" {
  expect starts("#1\n@A\na|\nb", "#1\n@A\nb") == "- -"
}

test "two pages stay, though the one that passes them has more paragraphs" {
  expect starts("#1|\na|\nb|\nc\nd\ne", "#1\nc\nd\ne\na\nb") == "0 4 5 -"
}

test "pages that a flashback repeats count too, and stay with their scene" {
  before = "#1|\na|\nx|\ny|\nb\nc\nd|\ne\nf|\n#2\nx\ny"
  expect starts(before, "#1\nb\nc\nd\ne\nf\na\nx\ny\n#2\nx\ny") == "0 6 7 8 - - 9"
}
