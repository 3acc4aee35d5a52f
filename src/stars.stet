// Proposes which lines to star, by comparing a script with the one that the crew holds.
import ./changes
import ./cues { CueChanges, Cues }
import ./labels { Label }
import ./script { Page, Piece, Span }
import ./wrapping { words_by_page, words_of_lines }

// A line that a page prints, which for a blank page is the one that says it's omitted.
pub data Line { page: Label, index: Size }

pub data Stars {
  // Each starred line, and the words that the held script has in its place. The check needs those.
  held_words: Map<Line, List<Piece>> = Map(),
  on_cues: Set<Label> = Set(),  // the pages whose cue is starred
}

pub fn Stars.has(self, page: Label, index: Size) -> Bool { @held_words.has(Line { page, index }) }

pub fn Stars.count_on(self, page: Page) -> Size {
  on_lines = List
    .filled_by(page.line_count(), index => @has(page.label, index))
    .count(is_starred => is_starred)
  if @on_cues.has(page.label) { on_lines + 1 } else { on_lines }
}

// A page that has the words it had is matched with itself, wherever else those words are. So the
// text is compared a run of sheets at a time, from one such page to the next.
pub fn find(held: [Page], pages: [Page]) -> Stars {
  var positions = Map<Label, Size>()
  for at, page in held { positions[page.label] = at }

  cues = CueChanges.between(held, pages)
  var stars = Stars {}, run = List<Page>(), run_start: Size = 0
  for page in pages {
    at = positions.get(page.label) else {
      run.push(page)
      continue
    }

    if not page.lines.is_empty() and has_same_words(page, held[at]) {
      stars.add_run(held[run_start..at], run, cues)
      run.clear()
      run_start = at + 1
      stars.add_cue(page.label, cues.before.on(page.label), cues.after)
    } else if page != held[at] {
      run.push(page)
    }
  }

  stars.add_run(held[run_start..], run, cues)
  stars
}

fn has_same_words(first: Page, second: Page) -> Bool {
  first.lines == second.lines or words_of_lines(first.lines) == words_of_lines(second.lines)
}

fn Stars.add_run(edit self, replaced: [Page], sheets: [Page], cues: CueChanges) {
  (old_words, old_spans) = words_by_page(replaced)
  origins = origins_of(words_by_page(sheets).0, old_words)

  var old_done: Size = 0, new_done: Size = 0
  for sheet in sheets {
    word_counts = sheet.lines.map(line => words_of_lines([line]).size)
    if cues.has(sheet.label) {
      // The speech may only have slid here, so this asks who said its first word that isn't new.
      speech_end = sheet.lines.find_where(line => not line.is_mid_speech()) else sheet.lines.size
      speech = origins[new_done..][..word_counts[..speech_end].sum()]
      if speech.filter_map(origin => origin).first() is some(origin) {
        @add_cue(sheet.label, cue_of_word(origin, replaced, old_spans, cues.before), cues.after)
      } else {
        @add_cue(sheet.label, cues.before.on(sheet.label), cues.after)
      }
    }

    for index, count in if sheet.lines.is_empty() { [0] } else { word_counts } {
      start = new_done
      new_done += count
      if sheet.lines.is_empty() or any at in start..new_done { needs_star(origins, at) } {
        // If the next word is new, its line is starred too, and takes the held words instead.
        old_end = origins[new_done] else old_done
        @held_words[Line { page: copy sheet.label, index }] = copy old_words[old_done..old_end]
        old_done = old_end
      } else {
        old_done += count
      }
    }
  }
}

// Stars a sheet's cue if the held script named someone else.
fn Stars.add_cue(edit self, sheet: Label, held_cue: Str?, new_cues: Cues) {
  if held_cue is some(before) and new_cues.on(sheet) is some(cue) and cue != before {
    @on_cues.add(sheet)
  }
}

// `at` counts the words of all these pages, and `spans` says which of them each page has.
fn cue_of_word(at: Size, pages: [Page], spans: [Span], cues: Cues) -> Text? {
  index = spans.partition_point(span => span.end <= at)
  cues.at_word(pages[index].label, words_of_lines(pages[index].lines), at - spans[index].start)
}

// Where each new word was among the old ones, if it was. A last entry stands for the end of the
// text.
fn origins_of(new_words: [Piece], old_words: [Piece]) -> List<Size?> {
  var origins = List<Size?>(), old_done: Size = 0
  for change in changes.between(old_words, new_words) {
    for at in old_done..change.removed.start { origins.push(at) }
    origins.grow_by(change.added.size(), none)
    old_done = change.removed.end
  }

  for at in old_done..=old_words.size { origins.push(at) }
  origins
}

// A word needs a star if it's new, or if text was removed after it and nothing replaces that. No
// sheet has the word in front of a run, so the run's first word marks a gap there.
fn needs_star(origins: [Size?], at: Size) -> Bool {
  origin = origins[at] else return true
  (origins[at + 1] is some(next) and next > origin + 1) or (at == 0 and origin > 0)
}
