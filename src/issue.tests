// The check is tried on wrong sheets, since the program itself never proposes any.
import ./draft
import ./script { Kind }

fn page(number: Size, lines: [(Kind, Str)], letters: [u8] = []) -> Page {
  Page {
    label: Label { number, letters },
    revision: 0,
    lines: lines.map(((kind, text)) => Piece { kind, text }),
  }
}

fn checked(text: Str, sheets: [Page]) -> Issue {
  previous = [page(1, [(:heading, "1"), (:action, "a")]), page(2, [(:action, "b")])]
  Issue.checked(previous, draft.parse(text), sheets)
}

test "sheets replace their pages or go between them" {
  issue = checked("#1\na\nx\ny", [page(2, [(:action, "y")]), page(1, [(:action, "x")], [1])])
  expect issue.pages.map(each_page => "{each_page.label}") == ["1", "1A", "2"]
}

test "sheets that give any other text are refused" {
  expect checked("#1\na\nc", []) fails :wrong_text
  expect checked("#1\na", []) fails :wrong_text
  expect checked("#1\na\nx\nb", [page(2, [(:action, "x")], [1])]) fails :wrong_text
  expect checked("#1\na\nb", [page(2, [(:speech, "b")])]) fails :wrong_text
}

test "there's a notice for each cut scene, and for no other" {
  expect checked("#2\nb", [page(1, [(:omitted, "1 OMITTED"), (:heading, "2")])]).sheets.size == 1
  expect checked("#2\nb", [page(1, [(:heading, "2")])]) fails :wrong_notices

  needless = page(2, [(:omitted, each("1 OMITTED", "7 OMITTED"))], [1])
  expect checked("#1\na\nb", [needless]) fails :wrong_notices
}

test "a sheet that changes nothing is refused" {
  expect checked("#1\na\nb", [
    Page { ..page(2, [(:action, "b")]), revision: 1 },
  ]) fails :needless_sheet
}

test "a stranded name is refused, with or without a direction" {
  speech = page(2, [(:speech, "x")])
  expect checked("#1\na\n@A\nx", [page(1, [(:speaker, "A")], [1]), speech]) fails :stranded_name

  opening = page(1, [(:speaker, "A"), (:direction, "(es)")], [1])
  expect checked("#1\na\n@A\n(es)\nx", [opening, speech]) fails :stranded_name
}

test "two sheets with one number are refused" {
  sheets = [page(2, [(:action, "x")]), page(2, [(:action, "y")])]
  expect checked("#1\na\nx\ny", sheets) fails :misread
}

test "a script that the old reader reads differently is refused" {
  OldReader.read.answer_next([page(1, [(:heading, "1")])])
  expect checked("#1\na\nb", []) fails :misread
}
