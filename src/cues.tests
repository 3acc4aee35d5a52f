import ./draft
import ./issue { Issue }
import ./locked_script { as_read }
import ./paging { first_pages }
import ./pile { Pile }
import ./script { Paragraph }
import ./shoots { last_sheets, next_issue, shoot }

fn cues_of(pages: [Page]) -> List<Text> {
  cues = Cues.of(pages)
  pages.map(page => copy (cues.on(page.label) else "-"))
}

// Locks a draft on pages of five lines.
fn locked(text: Str) -> List<Page> { first_pages(draft.parse(text), 5) }

test "a page that opens with speech or a direction names the last speaker" {
  expect cues_of(locked("#1\n@A\ns\nt\n{each("u", "(es)")}")) == ["-", "A (CONT'D)"]
  expect cues_of(locked("#1\n@A\ns\nt\nu\n@B\nv\nw\nx")) == ["-", "A (CONT'D)", "B (CONT'D)"]
}

test "a page that opens with a name, a heading or action has no cue" {
  expect cues_of(locked("#1\n@A\ns\nt\n\n{each("@A\nu", "#2", "a")}")) == ["-", "-"]
}

test "a cue's name may be several pages back, and a blank page has no cue" {
  var pages = locked("#1\n@A\n{"s\n".repeat(8)}")
  pages.insert(2, Page { label: Label { number: 2, letters: [1] }, revision: 1, lines: [] })
  expect cues_of(pages) == ["-", "A (CONT'D)", "-", "A (CONT'D)"]
}

test "a name that was wrapped or split is whole in its cue, with its own spaces" {
  name = each("{"Ş".repeat(30)}  {"Ğ".repeat(30)}", "Ş".repeat(70))
  expect cues_of(locked("#1\n@{name}\ns\nt")) == ["-", "{name} (CONT'D)"]
}

test "only a name that ends with (CONT'D) doesn't get another" {
  expect cues_of(locked("#1\n@A (CONT'D)\ns\nt\nu"))[1] == "A (CONT'D)"
  expect cues_of(locked("#1\n@A (CONT'D) (SES)\ns\nt\nu"))[1] == "A (CONT'D) (SES) (CONT'D)"
}

test "speech that the old writer left without a name isn't given an earlier speaker's" {
  var pages = locked("#1\n@A\ns\nt\nu")
  pages[0].lines[3].kind = each(:action, :heading, :omitted)
  expect cues_of(pages) == ["-", "-"]
}

const long_speech = "#1 @A p q r s t u v w @B x y z"  // 1[1,A,p,q] 2[r,s,t,u,v] 3[w,B,x,y] 4[z]

test "a new speaker reissues each page that the speech runs on to, and no other" {
  expect last_sheets([long_speech, long_speech.replace("@A", "@C")])
    == "1[1,C,p,q] 2[r,s,t,u,v] 3[w,B,x,y]"
}

test "a name that's added or removed in front of a page reissues it for its cue" {
  expect last_sheets([long_speech, long_speech.replace("@B ", "")]) == "3[w,x,y] 4[z]"
  expect last_sheets([long_speech, long_speech.replace("z", "@C o z")]) == "3A[C,o] 4[z]"
}

test "a page stays if the name changes but its cue doesn't" {
  expect last_sheets(["#1 @A s t u", "#1 @A_(CONT'D) s t u"]) == "1[1,A (CONT'D),s,t]"
}

// The generated tests below rewrite a dialogue, and have their own way to tell who is speaking.

table Speaker | written: Str {
  ali         | "ALİ"
  ali_again   | "ALİ (CONT'D)"
  ayse        | "AYŞE"
  wrapped     | "KONAĞIN ESKİ KAHYASI GÜLSÜM HANIM (DIŞ SES)"
}

// A spoken paragraph of one word, and the name above it if it starts a speech.
data Spoken { speaker: Speaker?, word: Text }

type Count = Int where 1 <= it <= 12

type Edit =
  | add(place: u8, Count)
  | cut(place: u8, Count)
  | name(place: u8, Speaker?)
  | rename(from: Speaker, to: Speaker?)
  | move_to_end(place: u8, Count)

type Night = List<Edit> where it.size <= 4

// Each word that's put in has a new id, and is spelled by what's left over from `vocabulary`.
type Dialogue { lines: List<Spoken> = [], vocabulary: Size, last_id: Size = 0 }

fn Dialogue.apply(edit self, change: Edit) {
  match change {
    :add(place, count) => {
      at = place % (@lines.size + 1)
      for more in 0..count {
        @last_id += 1
        @lines.insert(at + more, Spoken { speaker: none, word: "söz{@last_id % @vocabulary}" })
      }
    }
    :cut(place, count) => _ = @cut(place, count)
    :name(place, speaker) => if not @lines.is_empty() {
      @lines[place % @lines.size].speaker = speaker
    }
    :rename(from, to) => for edit line in @lines {
      if line.speaker == from { line.speaker = to }
    }
    :move_to_end(place, count) => {
      moved = @cut(place, count)
      @lines.append(moved)
    }
  }

  if edit @lines.first() is some(first) { first.speaker = first.speaker else :ayse }
}

fn Dialogue.cut(edit self, place: u8, count: Count) -> List<Spoken> {
  start = place % (@lines.size + 1)
  removed = copy @lines[start..].first_items(count)
  @lines.remove_range(start, start + removed.size)
  removed
}

fn Dialogue.text(self) -> Text {
  var text = "#1\n"
  for line in @lines {
    if line.speaker is some(speaker) { text.add("@{speaker.written}\n") }
    text.add("{line.word}\n")
  }

  text
}

// Each night's issue of a script that was locked as one long speech.
fn dialogue_shoot(nights: [Night], vocabulary: Size) -> List<Issue> {
  var dialogue = Dialogue { vocabulary }
  dialogue.apply(:add(0, 12))
  var drafts: List<List<Paragraph>> = [draft.parse(dialogue.text())]
  for edits in nights {
    for change in edits { dialogue.apply(change) }
    drafts.push(draft.parse(dialogue.text()))
  }

  copy shoot(drafts, 5)[1..]
}

// Turns back from a line to the name above it, as an actor would.
fn turning_back(pages: [Page], page: Size, line: Size) -> Text? {
  if (try pages[page].lines.get(line)).kind is not :speech { return none }
  above = pages[..page].flat_map(earlier => earlier.lines) + pages[page].lines[..line]
  name = try above.last_where(piece => piece.opens_block())
  speaker = try Speaker.all.first_where(other => other.written.starts_with(name.text))
  "{speaker.written.trim_suffix(" (CONT'D)")} (CONT'D)"
}

test "the cues in the crew's scripts stay right, whoever the words are given to" (
  nights: [Night; 5],
) {
  issues = dialogue_shoot(nights, each(1, 3, 10_000))
  first = issues[0].previous.pages
  var binder =
    Map<Label, Text>.of(first, page => (page.label, copy (Cues.of(first).on(page.label) else "-")))
  for issued in issues {
    cues = Cues.of(issued.script.pages)
    for sheet in Pile.of_issue(issued).sheets {
      binder[sheet.label] = cues.on(sheet.label) else "-"
    }

    for at, page in issued.script.pages {
      expect binder.get(page.label) == (turning_back(issued.script.pages, at, 0) else "-")
    }
  }
}

fn who_said(word: Text, pages: [Page]) -> Text? {
  page = try pages.find_where(other => other.lines.any(line => line.text == word))
  turning_back(pages, page, try pages[page].lines.find_where(line => line.text == word))
}

// Whether a word that both scripts have has changed places with another, or with a name.
fn has_moved(word: Piece, pile: Pile) -> Bool {
  (held, now) = (pile.held.flat_map(page => page.lines), pile.pages.flat_map(page => page.lines))
  (some(from), some(to)) = (held.find(word), now.find(word)) else panic("both scripts have it")
  now[..to].any(line => held[from..].has(line)) or now[to..].any(line => held[..from].has(line))
}

// It's none where the rules leave a choice: of two words that changed places, either may be new.
fn has_new_speaker(pile: Pile, at: Size) -> Bool? {
  page = pile.pages[at]
  cue = turning_back(pile.pages, at, 0) else return false
  var held_cue: Text? = none
  if pile.held.find_where(other => other.label == page.label) is some(replaced) {
    held_cue = turning_back(pile.held, replaced, 0)
  }

  if held_cue == cue { return false }
  for index, line in page.lines {
    if line.kind is not :speech { break }
    before = who_said(line.text, pile.held) else continue
    if pile.stars.has(page.label, index) and has_moved(line, pile) { return none }
    return before != cue
  }

  held_cue is not none
}

test "where no word repeats, a cue is starred just if its speaker has changed" (
  nights: [Night; 4],
) {
  issues = dialogue_shoot(nights, 10_000)
  for night, issued in issues {
    for missed in issues[..=night] {
      pile = Pile.of_missed_nights(missed.previous, issued.script)
      for at, page in pile.pages {
        if has_new_speaker(pile, at) is some(expected) {
          expect pile.stars.on_cues.has(page.label) == expected
        }
      }
    }
  }
}

fn cue_by_turning_back(pages: [Page], label: Label) -> Text? {
  turning_back(pages, try pages.find_where(page => page.label == label), 0)
}

// The last night changes the heading, so that page 1 goes out again after the discarded revision.
test "a catch-up leaves every cue right, even for someone who held a discarded revision" (
  shared: Night,
  discarded: (Speaker, Speaker),
  later: Night,
) {
  held = dialogue_shoot([shared, [:name(0, discarded.0)]], 10_000)[1].script.pages
  real = dialogue_shoot([shared, [:name(0, discarded.1)], later], 10_000)[2]
  text = draft.parse("#1 GECE") + real.draft[1..]
  current = next_issue(real.script.pages, text, 5).script.pages

  pile = Pile.of_missed_nights(as_read(held), as_read(current)) catch _ { return }
  latest = held.map(page => page.revision).max() else 0
  expect pile.sheets == current.filter(page => {
    page.revision > latest
      or cue_by_turning_back(held, page.label) != cue_by_turning_back(current, page.label)
  })

  for at, page in current {
    if has_new_speaker(pile, at) is some(expected) {
      expect pile.stars.on_cues.has(page.label) == expected
    }
  }
}
