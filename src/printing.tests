import ./labels { Label }
import ./script { Piece }
import ./stars { Line }

test "a page has its revision and number at the top, and each kind of line at its indent" {
  page = Page {
    label: Label { number: 12, letters: [1] },
    revision: 3,
    lines: [
      Piece { kind: :action, text: " girer.", continues: true },
      Piece { kind: :speaker, text: "AYŞE" },
      Piece { kind: :direction, text: "(es)" },
      Piece { kind: :speech, text: "Gel." },
      Piece { kind: :omitted, text: "7 OMITTED" },
    ],
  }

  expect has_no_form_feed(page, Cues.of([page]))
  expect printed([page], Cues.of([page])) == """
    Revision 3                                              12A.

    girer.

                          AYŞE
                    (es)
              Gel.

    7 OMITTED
    \x0c
    """
}

test "a blank page says that nothing is missing" {
  page = Page { label: Label { number: 4 }, revision: 1, lines: [] }
  expect printed([page], Cues.of([page])).ends_with(" 4.\n\n(PAGE 4 OMITTED)\n\x0c")
}

test "a starred line is padded to 61 characters, however it's indented or spelled" {
  (label, blank) = (Label { number: 1 }, Label { number: 2 })
  lines = [
    Piece { kind: :action, text: "ş".repeat(60) },
    Piece { kind: :speaker, text: "AYŞE" },
    Piece { kind: :speech, text: "Gel." },
  ]

  starred = [
    Line { page: label, index: 0 },
    Line { page: label, index: 1 },
    Line { page: blank, index: 0 },
  ]
  stars = Stars { held_words: Map.of(starred, line => (line, List<Piece>())) }
  pages = [Page { label, revision: 1, lines }, Page { label: blank, revision: 1, lines: [] }]
  expect printed(pages, Cues.of(pages), stars) == """
    Revision 1                                                1.

    {"ş".repeat(60)} *

                          AYŞE                                   *
              Gel.
    \x0cRevision 1                                                2.

    (PAGE 2 OMITTED)                                             *
    \x0c
    """
}

test "each page has its own piece of paper, and no page means no paper" {
  pages = List.filled_by(3, at => Page { label: Label { number: at + 1 }, revision: 0, lines: [] })
  cues = Cues.of(pages)
  expect printed(pages, cues) == pages.map(page => printed([page], cues)).join("")
  expect printed(pages, cues).bytes.count(byte => byte == form_feed) == 3
  expect printed([], cues) == ""
}

fn two_page_speech(name: Str) -> List<Page> {
  (speaker, speech) = (Piece { kind: :speaker, text: name }, Piece { kind: :speech, text: "Gel." })
  [
    Page { label: Label { number: 1 }, revision: 0, lines: [speaker, speech] },
    Page { label: Label { number: 2 }, revision: 1, lines: [speech] },
  ]
}

test "a cue takes the place of the empty line, however long it is" {
  name = each("AYŞE", "Ş".repeat(70))
  pages = two_page_speech(name)
  expect printed(pages[1..], Cues.of(pages)) == """
    Revision 1                                                2.
                          {name} (CONT'D)
              Gel.
    \x0c
    """
}

test "a cue's star is in the margin, or a space after a cue that reaches it" {
  (name, gap) = each(("AYŞE", 26), ("Ş".repeat(29), 1), ("Ş".repeat(70), 1))
  pages = two_page_speech(name)
  text = printed(pages[1..], Cues.of(pages), Stars { on_cues: Set.of([pages[1].label]) })
  expect text.lines()[1] == "{" ".repeat(22)}{name} (CONT'D){" ".repeat(gap)}*"
}
