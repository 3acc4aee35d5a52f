import ./draft
import ./wrapping { words_of_paragraphs }

fn words(text: Str) -> List<Piece> { words_of_paragraphs(draft.parse(text.replace(" ", "\n"))) }

// Each word is a paragraph, and `before` has a bar at each page break. Shows the starts that are
// found for each page, counting words.
fn starts(before: Str, after: Str) -> Text {
  var pages = List<Span>(), text = ""
  for part in before.split('|') {
    text.add(part)
    pages.push(Span { start: pages.last()?.end else 0, end: text.words().count() })
  }

  (old_words, new_words) = (words(text), words(after))
  found = find(Texts { pages, old_words, new_words })
  List
    .filled_by(pages.size, page => {
      all = Set.of(found.filter(place => place.page == page).map(place => place.start)).keys()
      if all.is_empty() { "-" } else { all.sorted().map(start => "{start}").join(",") }
    })
    .join(" ")
}

test "a page is found wherever its words are, in any order" {
  expect starts("#1| a b|| c| d", "#1 c a b x c") == "0 2 - 1,5 -"
}

test "a page isn't found where it would strand a name" {
  expect starts("#1 @A a| b", "#1 @A b") == "- -"
  expect starts("#1 @A| a", "#1 @A a") == "- -"
}

test "words that came twice aren't taken for a page by themselves" {
  expect starts("#1 a| evet| b evet", "#1 x evet y") == "- - -"
}

test "unless they came once in its scene, and that scene still has them" {
  before = "#1 a| evet| b #2 c| evet| d"
  expect starts(before, "#2 x evet y #1 z evet evet") == "- 6,7 - 2 -"
  expect starts(before, "#2 x evet y") == "- - - 2 -"
}

test "or they still join their neighbor, past any blank page" {
  expect starts("#1 evet| a|| evet| evet| b", "#1 evet x a evet evet y") == "0 3 - 4 5 -"
  expect starts("#1 a| evet| evet| b", "#1 x evet evet b y") == "- 2 3 4"
}

test "even if that neighbor is in another scene now" {
  expect starts("#1| a| evet| b #2 evet", "#1 x evet #1A a evet y") == "0 4 2,5 -"
}

test "or the end of the script" { expect starts("#1 evet a| evet", "#1 x evet") == "- 2" }
