// These tests call the real Python reader.
import ./labels { Label }
import ./legacy { NotAScript, OldReader }
import ./script { Kind, Piece }

test "a page is written as in the format's own example" {
  lines: List<Piece> = [
    Piece { kind: :speaker, text: "AYŞE" },
    Piece { kind: :speech, text: "Nerede kaldın?" },
    Piece { kind: :speech, text: " Saat kaç oldu?", continues: true },
  ]

  page = Page { label: Label { number: 12, letters: [1] }, revision: 3, lines }
  file = encode(StoredScript { pages: [page] })
  expect file.starts_with("%LSP1\n=12A 3\nN|AYŞE\nS|Nerede kaldın?\nS+ Saat kaç oldu?\n%END ")
}

test "the old reader reads back every kind of line, and lettered and blank pages" {
  lines = Kind.all.map(kind => Piece { kind, text: "%END =1 |ığ+" })
  pages: List<Page> = [
    Page { label: Label { number: 0, letters: [1] }, revision: 2, lines },
    Page { label: Label { number: 1 }, revision: 0, lines: [] },
    Page { label: Label { number: 1, letters: [0, 26] }, revision: 11, lines },
    Page { label: Label { number: 1, letters: [1] }, revision: 1, lines },
  ]

  expect OldReader.read(encode(StoredScript { pages })) == StoredScript { pages }
}

test "the old reader's reason for refusing a file comes through" {
  expect OldReader.read("FADE IN") fails NotAScript { reason: "it isn't a paged script" }
}
