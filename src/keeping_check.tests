import ./script { Piece }

// A bar is a page break. Each letter is a word, and a comma is a line break, in one long paragraph.
fn pages_of(text: Str) -> List<Page> {
  var pages = List<Page>()
  for part in text.split('|') {
    lines = part.split(',').filter(line => not line.is_empty()).map(line => Piece {
      kind: :action,
      text: line.char_list().map(letter => " {letter}").join(""),
      continues: true,
    })

    pages.push(Page { label: Label { number: pages.size + 1 }, revision: 0, lines })
  }

  pages
}

fn keeps_most(before: Str, after: Str) -> Bool {
  keeps_most_pages(pages_of(before), pages_of(after))
}

test "pages that have changed may go out" {
  expect keeps_most("ab|cd|ef", each("ab|cd|ef", "ab|cx|ef", "ab||ef", "ab|cxd|e|yf"))
}

test "an unchanged page can't be rewrapped" { expect not keeps_most("ab|cd|ef", "ab|c,d|ef") }

test "an unchanged page can't be shifted, whether it gains text or loses some" {
  expect not keeps_most("ab|cd|ef", each("ax|bcd|ef", "ab|cdx|ef", "axc|d|ef", "ab|c|dx"))
}

test "an unchanged page can't be renumbered" {
  expect not keeps_most("ab|cd|ef", each("cd||ef", "ab|x|cd"))
}

test "a page whose words recur has to stay if it still joins an unchanged neighbor" {
  expect not keeps_most("ab|c|dc", each("ab|cx|y", "ab||c"))
  expect keeps_most("ab|c|dc", "ab|x|cy")
}

test "of pages that change places, the greater number stay" {
  expect keeps_most("x|a|b|c", "yc|a|b|")
  expect not keeps_most("x|a|b|c", "y|||c|a|b")
  expect keeps_most("x|a|b", each("yb|a|", "y||b|a"))
}

fn repeats_second_page(before: Str, after: Str) -> Bool {
  (previous, pages) = (pages_of(before), pages_of(after))
  repeats_page(pages[1], previous, Cues.of(previous), Cues.of(pages))
}

test "a sheet that only rewraps its page repeats it, though its words recur" {
  expect repeats_second_page("cd|cd", "x|c,d")
  expect not repeats_second_page("ce|cd", "x|c,e")
}
