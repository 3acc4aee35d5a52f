// What can't be seen at the ends of a paragraph is no part of its text. A draft loses it as it's
// read, but the old writer kept it, so a LockedScript trims the pages that it's made from.
import unicode
import ./script { Page, Piece }
import ./wrapping { words_of_lines, wrap }

// A writer can't see a byte-order mark or a zero-width space, and either could hide a line's mark.
// The invisible characters that choose an emoji's form belong to it, so they stay.
fn is_ignored(char: Char) -> Bool {
  is_emoji_form = char is '\u{fe00}'..='\u{fe0f}' | '\u{e0020}'..='\u{e007f}'
  char.is_space() or (unicode.is_default_ignorable(char) and not is_emoji_form)
}

pub fn trimmed(text: Str) -> Str { unicode.trim_where(text, is_ignored) }

// A line or a paragraph that has nothing else is left out.
pub fn trimmed_pages(take pages: List<Page>) -> List<Page> {
  var is_at_start = false, is_at_end = true
  for edit page in pages {
    page.lines = without_starts(replace(edit page.lines, []), edit is_at_start)
  }

  for index in reverse 0..pages.size { trim_ends(edit pages[index].lines, edit is_at_end) }
  pages
}

// `is_at_start` says whether the paragraph so far has nothing to see.
fn without_starts(take lines: List<Piece>, edit is_at_start: Bool) -> List<Piece> {
  var kept = List<Piece>(), is_shortened = false
  for line in take lines {
    if is_at_start or not line.continues {
      text = unicode.split_prefix_where(line.text, is_ignored).1
      is_at_start = text.is_empty()
      is_shortened = text.size < line.text.size
      if not is_at_start { kept.push(Piece { kind: line.kind, text }) }
    } else if is_shortened and not line.text.starts_with(" ") and kept.pop() is some(last) {
      // A word that's wider than its column is now split further on, as it is in a draft.
      kept.append(wrap(words_of_lines([Piece { ..last, text: last.text + line.text }])))
    } else {
      kept.push(line)
    }
  }

  kept
}

// `is_at_end` says whether the rest of the paragraph has nothing to see.
fn trim_ends(edit lines: List<Piece>, edit is_at_end: Bool) {
  for at in reverse 0..lines.size {
    if is_at_end {
      size = unicode.split_suffix_where(lines[at].text, is_ignored).0.size
      lines[at].text.truncate(size)
    }

    is_at_end = lines[at].text.is_empty() or not lines[at].continues
    if lines[at].text.is_empty() { _ = lines.remove(at) }
  }
}
