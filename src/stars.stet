// Proposes which lines to star, by comparing a script with the one that the crew holds.
import ./changes
import ./labels { Label }
import ./script { Page, Piece }
import ./wrapping { words_by_page, words_of_lines }

// A line that a page prints, which for a blank page is the one that says it's omitted.
pub data Line { page: Label, index: Size }

// Each starred line, and the words that the held script has in its place. The check needs those.
pub data Stars { held_words: Map<Line, List<Piece>> = Map() }

pub fn Stars.has(self, page: Label, index: Size) -> Bool { @held_words.has(Line { page, index }) }

pub fn Stars.count_on(self, page: Page) -> Size {
  List
    .filled_by(page.line_count(), index => @has(page.label, index))
    .count(is_starred => is_starred)
}

// A page that has the words it had is matched with itself, wherever else those words are. So the
// text is compared a run of sheets at a time, from one such page to the next.
pub fn find(held: [Page], pages: [Page]) -> Stars {
  var positions = Map<Label, Size>()
  for at, page in held { positions[page.label] = at }

  var stars = Stars {}, run = List<Page>(), run_start: Size = 0
  for page in pages {
    at = positions.get(page.label) else {
      run.push(page)
      continue
    }

    if not page.lines.is_empty() and has_same_words(page, held[at]) {
      stars.add_run(held[run_start..at], run)
      run.clear()
      run_start = at + 1
    } else if page != held[at] {
      run.push(page)
    }
  }

  stars.add_run(held[run_start..], run)
  stars
}

fn has_same_words(first: Page, second: Page) -> Bool {
  first.lines == second.lines or words_of_lines(first.lines) == words_of_lines(second.lines)
}

fn Stars.add_run(edit self, replaced: [Page], sheets: [Page]) {
  old_words = words_by_page(replaced).0
  origins = origins_of(words_by_page(sheets).0, old_words)

  var old_done: Size = 0, new_done: Size = 0
  for sheet in sheets {
    word_counts = sheet.lines.map(line => words_of_lines([line]).size)
    for index, count in if sheet.lines.is_empty() { [0] } else { word_counts } {
      start = new_done
      new_done += count
      if sheet.lines.is_empty() or any at in start..new_done { needs_star(origins, at) } {
        // If the next word is new, its line is starred too, and takes the held words instead.
        old_end = origins[new_done] else old_done
        @held_words[Line { page: copy sheet.label, index }] = copy old_words[old_done..old_end]
        old_done = old_end
      } else {
        old_done += count
      }
    }
  }
}

// Where each new word was among the old ones, if it was. A last entry stands for the end of the
// text.
fn origins_of(new_words: [Piece], old_words: [Piece]) -> List<Size?> {
  var origins = List<Size?>(), old_done: Size = 0
  for change in changes.between(old_words, new_words) {
    for at in old_done..change.removed.start { origins.push(at) }
    origins.grow_by(change.added.size(), none)
    old_done = change.removed.end
  }

  for at in old_done..=old_words.size { origins.push(at) }
  origins
}

// A word needs a star if it's new, or if text was removed after it and nothing replaces that. No
// sheet has the word in front of a run, so the run's first word marks a gap there.
fn needs_star(origins: [Size?], at: Size) -> Bool {
  origin = origins[at] else return true
  (origins[at + 1] is some(next) and next > origin + 1) or (at == 0 and origin > 0)
}
