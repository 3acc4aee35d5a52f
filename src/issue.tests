// The check is tried on wrong sheets, since the program itself never proposes any.
import ./draft
import ./locked_script { as_read }
import ./paged_file { StoredScript }
import ./script { Kind }

fn page(number: Size, lines: [(Kind, Str)], letters: [u8] = []) -> Page {
  Page {
    label: Label { number, letters },
    revision: 1,
    lines: lines.map(((kind, text)) => Piece { kind, text }),
  }
}

fn checked(text: Str, sheets: [Page]) -> Issue {
  previous = [page(1, [(:heading, "1"), (:action, "a")]), page(2, [(:action, "b")])]
  script = as_read(previous.map(locked => Page { ..locked, revision: 0 }))
  Issue.checked(script, draft.parse(text), sheets)
}

test "sheets replace their pages or go between them" {
  issue = checked("#1\na\nx\ny", [page(2, [(:action, "y")]), page(1, [(:action, "x")], [1])])
  expect issue.script.pages.map(each_page => "{each_page.label}") == ["1", "1A", "2"]
}

test "sheets that don't give the draft's text are refused" {
  expect checked("#1\na\nc", []) fails :wrong_text
  expect checked("#1\na", []) fails :wrong_text
  expect checked("#1\na\nx\nb", [page(2, [(:action, "x")], [1])]) fails :wrong_text
  expect checked("#1\na\nb", [page(2, [(:speech, "b")])]) fails :wrong_text
}

test "there's a notice for each cut scene, and for no other" {
  expect checked("#2\nb", [page(1, [(:omitted, "1 OMITTED"), (:heading, "2")])]).sheets.size == 1
  expect checked("#2\nb", [page(1, [(:heading, "2")])]) fails :wrong_notices

  needless = page(2, [(:omitted, each("1 OMITTED", "7 OMITTED"))], [1])
  expect checked("#1\na\nb", [needless]) fails :wrong_notices
}

test "a notice that comes twice, or in the wrong place, is refused" {
  notice: (Kind, Str) = (:omitted, "1 OMITTED")
  expect checked("#2\nb", [page(1, [notice, notice, (:heading, "2")])]) fails :wrong_notices
  expect checked("#2\nb", [page(1, [(:heading, "2"), notice])]) fails :misplaced_notice
}

test "a sheet that changes nothing is refused" {
  expect checked("#1\na\nb", [page(2, [(:action, "b")])]) fails :needless_sheet
}

test "an unchanged page that goes out with other text, or under another number, is refused" {
  expect checked("#1\na\nx\nb", [page(2, [(:action, "x"), (:action, "b")])]) fails :unchanged_page

  renumbered = [page(2, [(:action, "x")]), page(2, [(:action, "b")], [1])]
  expect checked("#1\na\nx\nb", renumbered) fails :unchanged_page
}

test "a stranded name is refused, with or without a direction" {
  speech = page(2, [(:speech, "x")])
  expect checked("#1\na\n@A\nx", [page(1, [(:speaker, "A")], [1]), speech]) fails :stranded_name

  opening = page(1, [(:speaker, "A"), (:direction, "(es)")], [1])
  expect checked("#1\na\n@A\n(es)\nx", [opening, speech]) fails :stranded_name
}

test "a page with the same words has to go out if its cue changes, and mustn't otherwise" {
  opening = page(1, [(:heading, "1"), (:speaker, "A"), (:speech, "s")])
  rest = page(2, [(:speech, "t")])
  previous = as_read([opening, rest].map(locked => Page { ..locked, revision: 0 }))

  renamed = page(1, [(:heading, "1"), (:speaker, "B"), (:speech, "s")])
  expect Issue.checked(previous, draft.parse("#1\n@B\ns\nt"), [renamed, rest]) succeeds
  expect Issue.checked(previous, draft.parse("#1\n@B\ns\nt"), [renamed]) fails :stale_cue

  edited = page(1, [(:heading, "1"), (:speaker, "A"), (:speech, "x")])
  expect Issue.checked(previous, draft.parse("#1\n@A\nx\nt"), [edited, rest]) fails :needless_sheet
}

test "two sheets with one number are refused" {
  sheets = [page(2, [(:action, "x")]), page(2, [(:action, "y")])]
  expect checked("#1\na\nx\ny", sheets) fails :wrong_number
}

test "a new page has a letter and some text" {
  expect checked("#1\na\nb\nc", [page(2, [(:action, "c")], [1])]) succeeds
  expect checked("#1\na\nb\nc", [page(3, [(:action, "c")])]) fails :wrong_number
  expect checked("#1\na\nb", [page(2, [], [1])]) fails :wrong_number
}

test "a first issue is revision 0, and starts at page 1" {
  text = draft.parse("#1")
  first = Page { ..page(1, [(:heading, "1")]), revision: 0 }
  expect Issue.checked(LockedScript.empty(), text, [first]) succeeds
  expect Issue.checked(LockedScript.empty(), text, [
    Page { ..first, revision: 1 },
  ]) fails :wrong_revision

  label = each(Label { number: 2 }, Label { number: 1, letters: [1] })
  expect Issue.checked(LockedScript.empty(), text, [Page { ..first, label }]) fails :wrong_number
}

test "a sheet follows the latest revision, whichever page has that" {
  first = Page { ..page(1, [(:heading, "1")]), revision: 4 }
  previous = as_read([first, page(2, [(:action, "a")])])
  text = draft.parse("#1\nb")
  sheet = page(2, [(:action, "b")])
  expect Issue.checked(previous, text, [Page { ..sheet, revision: 5 }]) succeeds

  revision = each(0, 2, 4, 6)
  expect Issue.checked(previous, text, [Page { ..sheet, revision }]) fails :wrong_revision
}

test "a script that the old reader reads differently is refused" {
  OldReader.read.answer_next(StoredScript { pages: [page(1, [(:heading, "1")])] })
  expect checked("#1\na\nb", []) fails :misread
}
