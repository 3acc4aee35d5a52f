// Proposes which lines to star, by comparing a script with the one that the crew holds.
import ./changes
import ./cues { CueChanges, Cues }
import ./labels { Label }
import ./script { Page, Piece, Span }
import ./wrapping { words_by_page, words_of_lines }

// A line that a page prints, which for a blank page is the one that says it's omitted.
pub data Line { page: Label, index: Size }

pub data Stars {
  // Each starred line, and the words that the held script has in its place. The check needs those.
  held_words: Map<Line, List<Piece>> = Map(),
  on_cues: Set<Label> = Set(),  // the pages whose cue is starred
}

pub fn Stars.has(self, page: Label, index: Size) -> Bool { @held_words.has(Line { page, index }) }

pub fn Stars.count_on(self, page: Page) -> Size {
  on_lines = List
    .filled_by(page.line_count(), index => @has(page.label, index))
    .count(is_starred => is_starred)
  if @on_cues.has(page.label) { on_lines + 1 } else { on_lines }
}

// Some sheets in a row, compared with the held pages that they replace.
type Run {
  replaced: [Page],
  old_words: List<Piece>,
  old_spans: List<Span>,  // which of those words each replaced page has
  sheets: [Page],
  new_spans: List<Span>,  // which of the new words each sheet has
  origins: List<Size?>,   // as `origins_of` gives them
}

fn Run.new(replaced: [Page], sheets: [Page]) -> Run {
  (old_words, old_spans) = words_by_page(replaced)
  (new_words, new_spans) = words_by_page(sheets)
  origins = origins_of(new_words, old_words)
  Run { replaced, old_words, old_spans, sheets, new_spans, origins }
}

// A page that has the words it had is matched with itself, wherever else those words are. So the
// text is compared a run of sheets at a time, from one such page to the next.
pub fn find(held: [Page], pages: [Page]) -> Stars {
  var positions = Map<Label, Size>()
  for at, page in held { positions[page.label] = at }

  cues = CueChanges.between(held, pages)
  var stars = Stars {}, sheets = List<Page>(), run_start: Size = 0
  for page in pages {
    at = positions.get(page.label) else {
      sheets.push(page)
      continue
    }

    if not page.lines.is_empty() and has_same_words(page, held[at]) {
      stars.add_run(Run(held[run_start..at], sheets), cues)
      sheets.clear()
      run_start = at + 1
      stars.add_cue(page.label, cues.before.on(page.label), cues.after)
    } else if page != held[at] {
      sheets.push(page)
    }
  }

  stars.add_run(Run(held[run_start..], sheets), cues)
  stars
}

fn has_same_words(first: Page, second: Page) -> Bool {
  first.lines == second.lines or words_of_lines(first.lines) == words_of_lines(second.lines)
}

fn Stars.add_run(edit self, run: Run, cues: CueChanges) {
  @add_lines(run)
  for at, sheet in run.sheets {
    if cues.has(sheet.label) {
      @add_cue(sheet.label, run.earlier_cue(at, cues.before), cues.after)
    }
  }
}

fn Stars.add_lines(edit self, run: Run) {
  var old_done: Size = 0, new_done: Size = 0
  for sheet in run.sheets {
    is_blank = sheet.lines.is_empty()
    for index in 0..sheet.line_count() {
      (start, count) =
        (new_done, if is_blank { 0 } else { words_of_lines([sheet.lines[index]]).size })
      new_done += count
      if is_blank or any at in start..new_done { needs_star(run.origins, at) } {
        // If the next word is new, its line is starred too, and takes the held words instead.
        old_end = run.origins[new_done] else old_done
        @held_words[Line { page: copy sheet.label, index }] = copy run.old_words[old_done..old_end]
        old_done = old_end
      } else {
        old_done += count
      }
    }
  }
}

// Stars a sheet's cue if the held script named someone else.
fn Stars.add_cue(edit self, sheet: Label, held_cue: Str?, new_cues: Cues) {
  if held_cue is some(before) and new_cues.on(sheet) is some(cue) and cue != before {
    @on_cues.add(sheet)
  }
}

// The cue that the held script gave the speech which opens this sheet. The speech may only have
// slid here, so this asks who said its first word that isn't new. If all are new, it's the cue of
// the page that the sheet replaces.
fn Run.earlier_cue(self, sheet: Size, held_cues: Cues) -> Text? {
  lines = @sheets[sheet].lines
  speech_end = lines.find_where(line => not line.is_mid_speech()) else lines.size
  speech = @origins[@new_spans[sheet].start..][..words_of_lines(lines[..speech_end]).size]
  origin =
    speech.filter_map(word => word).first() else return copy try held_cues.on(@sheets[sheet].label)

  index = @old_spans.partition_point(span => span.end <= origin)
  span = @old_spans[index]
  held_cues.at_word(@replaced[index].label, @old_words[span.start..span.end], origin - span.start)
}

// Where each new word was among the old ones, if it was. A last entry stands for the end of the
// text.
fn origins_of(new_words: [Piece], old_words: [Piece]) -> List<Size?> {
  var origins = List<Size?>(), old_done: Size = 0
  for change in changes.between(old_words, new_words) {
    for at in old_done..change.removed.start { origins.push(at) }
    origins.grow_by(change.added.size(), none)
    old_done = change.removed.end
  }

  for at in old_done..=old_words.size { origins.push(at) }
  origins
}

// A word needs a star if it's new, or if text was removed after it and nothing replaces that. No
// sheet has the word in front of a run, so the run's first word marks a gap there.
fn needs_star(origins: [Size?], at: Size) -> Bool {
  origin = origins[at] else return true
  (origins[at + 1] is some(next) and next > origin + 1) or (at == 0 and origin > 0)
}
