// Compares two texts word by word. A word is a Piece, so it's only the same word if it has the same
// kind and spaces, and still starts or continues its paragraph.
import diff
import ./script { Piece, Span }

// Some of the old words, and the new ones that stand in their place. Either may be empty.
pub data Change { removed: Span, added: Span }

// The changes, in order. The words between them are the same in both texts.
pub fn between(old_words: [Piece], new_words: [Piece]) -> List<Change> {
  // Single words recur so often that a speech which has barely changed can be matched, a word here
  // and a word there, with a scene that was cut next to it. Matching phrases first stops that, but
  // where few phrases are left, one that has moved can outweigh pages of words that haven't.
  by_words = matching([1], old_words, new_words)
  by_phrases = matching([16, 4, 1], old_words, new_words)
  var changes = if weight(by_words) < weight(by_phrases) { by_words } else { by_phrases }
  for at in 0..changes.size {
    room = Span {
      start: changes.get(at - 1)?.added.end else 0,
      end: changes.get(at + 1)?.added.start else new_words.size,
    }

    changes[at] = changes[at].tidied(room, old_words, new_words)
  }

  changes
}

// Roughly how much there is to star.
fn weight(changes: [Change]) -> Int { changes.sum(change => 1 + change.added.size()) }

// Matches the phrases of each size in turn, in the text that's still unmatched.
fn matching(phrase_sizes: [Size], old_words: [Piece], new_words: [Piece]) -> List<Change> {
  whole = Change {
    removed: Span { start: 0, end: old_words.size },
    added: Span { start: 0, end: new_words.size },
  }

  var changes = [whole].filter_map(change => change.narrowed(old_words, new_words))
  for size in phrase_sizes {
    changes = changes
      .flat_map(change => change.split_at_phrases(size, old_words, new_words))
      .filter_map(change => change.narrowed(old_words, new_words))
  }

  changes
}

// Leaves out the words that both sides begin or end with. It's none if they're all the same.
fn Change.narrowed(self, old_words: [Piece], new_words: [Piece]) -> Change? {
  var removed = @removed, added = @added
  while min(removed.size(), added.size()) > 0 {
    if old_words[removed.start] == new_words[added.start] {
      removed.start += 1
      added.start += 1
    } else if old_words[removed.end - 1] == new_words[added.end - 1] {
      removed.end -= 1
      added.end -= 1
    } else {
      break
    }
  }

  if removed.size() + added.size() == 0 { none } else { Change { removed, added } }
}

// What's left around the first words of the phrases that both sides have in the same order.
fn Change.split_at_phrases(
  self,
  size: Size,
  old_words: [Piece],
  new_words: [Piece],
) -> List<Change> {
  var parts = List<Change>(), rest = self
  for step in diff.items(phrases(old_words, @removed, size), phrases(new_words, @added, size)) {
    :same(before, after) = step else continue
    (old_at, new_at) = (@removed.start + before, @added.start + after)
    parts.push(Change {
      removed: Span { ..rest.removed, end: old_at },
      added: Span { ..rest.added, end: new_at },
    })

    rest.removed.start = old_at + 1
    rest.added.start = new_at + 1
  }

  parts + [rest]
}

// The phrase that starts at each word, for as long as the span has room for one.
fn phrases(words: [Piece], span: Span, size: Size) -> List<[Piece]> {
  List.filled_by(max(span.size() - size + 1, 0), at => words[span.start + at..][..size])
}

// A speech that's added in front of another by the same speaker could have either of the two names.
// So text that's only added or only removed is taken to start a block or a paragraph, if it can.
// `room` is the new text between the changes on either side.
fn Change.tidied(self, room: Span, old_words: [Piece], new_words: [Piece]) -> Change {
  if @removed.size() > 0 and @added.size() > 0 { return self }
  words = if @added.size() > 0 { new_words } else { old_words }
  span = if @added.size() > 0 { @added } else { @removed }

  var shifts: List<Int> = [0]
  for back in 1..=@added.start - room.start {
    if words[span.start - back] != words[span.end - back] { break }
    shifts.push(-back)
  }

  for ahead in 0..room.end - @added.end {
    if words[span.start + ahead] != words[span.end + ahead] { break }
    shifts.push(ahead + 1)
  }

  best = shifts.min_by(shift => {
    first = words[span.start + shift]
    (not first.opens_block(), first.continues)
  }) else panic("it can stay where it is")

  Change { removed: shifted(@removed, best), added: shifted(@added, best) }
}

fn shifted(span: Span, shift: Int) -> Span {
  Span { start: span.start + shift, end: span.end + shift }
}
