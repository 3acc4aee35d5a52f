import ./texts { page_starts }

fn sure_starts(before: Str, after: Str) -> Text { page_starts(before, after, find) }

test "a page is found wherever its words are, in any order" {
  expect sure_starts("#1| a b|| c| d", "#1 c a b x c") == "0 2 - 1,5 -"
}

test "a page isn't found where it would strand a name" {
  expect sure_starts("#1 @A a| b", "#1 @A b") == "- -"
  expect sure_starts("#1 @A| a", "#1 @A a") == "- -"
}

test "words that came twice aren't taken for a page by themselves" {
  expect sure_starts("#1 a| evet| b evet", "#1 x evet y") == "- - -"
}

test "words that came twice are a page if they came once in its scene, which still has them" {
  before = "#1 a| evet| b #2 c| evet| d"
  expect sure_starts(before, "#2 x evet y #1 z evet evet") == "- 6,7 - 2 -"
  expect sure_starts(before, "#2 x evet y") == "- - - 2 -"
}

test "words that came twice are a page if they still join its neighbor, past any blank page" {
  expect sure_starts("#1 evet| a|| evet| evet| b", "#1 evet x a evet evet y") == "0 3 - 4 5 -"
  expect sure_starts("#1 a| evet| evet| b", "#1 x evet evet b y") == "- 2 3 4"
}

test "a page is found by the neighbor that it joins, even if that's in another scene now" {
  expect sure_starts("#1| a| evet| b #2 evet", "#1 x evet #1A a evet y") == "0 4 2,5 -"
}

test "words that came twice are a page if they still join the end of the script" {
  expect sure_starts("#1 evet a| evet", "#1 x evet") == "- 2"
}
