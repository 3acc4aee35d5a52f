import ./texts { page_starts }

fn intact_starts(before: Str, after: Str) -> Text {
  page_starts(before, after, texts => {
    var places = List<Place>()
    for page, place in plan(texts).intact {
      if place is some(span) {
        places.push(Place { page, start: span.start, end: span.end })
      }
    }

    places
  })
}

test "pages are found around an edit and around new text" {
  expect intact_starts("#1 a| b| c", "#1 a x_y c") == "0 - 4"
  expect intact_starts("#1 a| b|| c", "#1 a x b c") == "0 3 - 4"
}

test "a page inside a paragraph is found when the rest of the paragraph changes" {
  expect intact_starts("#1 a_b|_c_d|_e", "#1 x_a_b_c_d_e_y") == "- 4 6"
}

test "a page is found when its first speech also comes just before it" {
  expect intact_starts("#1 @A evet  x| @A evet  b", "#1 @A evet  b") == "- 1"
}

test "a short page that was cut doesn't take the same words from far away" {
  expect intact_starts("#1 a| evet| b c d evet", "#1 x b c d evet y") == "- - 2"
  expect intact_starts("#1 a| evet| b c d evet e", "#1 x b c d evet y") == "- - -"
}

test "a page is found when more text than its own has moved past it" {
  expect intact_starts("#1 a b| c| d", "#1 c a b x") == "- 1 -"
}

test "an edit among identical pages changes only its own page" {
  expect intact_starts("#1| a a| a a| a a", "#1 a x a a a a") == "0 - 3 5"
  expect intact_starts("#1| a a| a a| a a", "#1 a x a a y a") == "0 - 3 -"
}

test "a page that would follow a stranded name isn't kept" {
  expect intact_starts("#1 @A a| b", "#1 @A b") == "- -"
}

test "two pages stay, though the one that passes them has more paragraphs" {
  expect intact_starts("#1| a| b| c d e", "#1 c d e a b") == "0 4 5 -"
}

test "pages that a flashback repeats count too, and stay with their scene" {
  before = "#1| a| x| y| b c d| e f| #2 x y"
  expect intact_starts(before, "#1 b c d e f a x y #2 x y") == "0 6 7 8 - - 9"
}
