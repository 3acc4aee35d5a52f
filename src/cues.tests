import ./draft
import ./paging { first_pages }

fn cues_of(pages: [Page]) -> List<Text> {
  cues = Cues.of(pages)
  pages.map(page => copy (cues.on(page.label) else "-"))
}

// Locks a draft on pages of five lines.
fn locked(text: Str) -> List<Page> { first_pages(draft.parse(text), 5) }

test "a page that opens with speech or a direction names the last speaker" {
  expect cues_of(locked("#1\n@A\ns\nt\n{each("u", "(es)")}")) == ["-", "A (CONT'D)"]
  expect cues_of(locked("#1\n@A\ns\nt\nu\n@B\nv\nw\nx")) == ["-", "A (CONT'D)", "B (CONT'D)"]
}

test "a page that opens with anything else has no cue" {
  expect cues_of(locked("#1\n@A\ns\nt\n\n{each("@A\nu", "#2", "a")}")) == ["-", "-"]
}

test "the name may be several pages back, and a blank page has no cue" {
  var pages = locked("#1\n@A\n{"s\n".repeat(8)}")
  pages.insert(2, Page { label: Label { number: 2, letters: [1] }, revision: 1, lines: [] })
  expect cues_of(pages) == ["-", "A (CONT'D)", "-", "A (CONT'D)"]
}

test "a name that was wrapped or split is whole, with its own spaces" {
  name = each("{"Ş".repeat(30)}  {"Ğ".repeat(30)}", "Ş".repeat(70))
  expect cues_of(locked("#1\n@{name}\ns\nt")) == ["-", "{name} (CONT'D)"]
}

test "only a name that ends with (CONT'D) doesn't get another" {
  expect cues_of(locked("#1\n@A (CONT'D)\ns\nt\nu"))[1] == "A (CONT'D)"
  expect cues_of(locked("#1\n@A (CONT'D) (SES)\ns\nt\nu"))[1] == "A (CONT'D) (SES) (CONT'D)"
}

test "speech that the old writer left without a name isn't given an earlier speaker's" {
  var pages = locked("#1\n@A\ns\nt\nu")
  pages[0].lines[3].kind = each(:action, :heading, :omitted)
  expect cues_of(pages) == ["-", "-"]
}
