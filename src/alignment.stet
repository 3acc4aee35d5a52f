// Lines up the issued words with the new ones, to say where each place in the old text has gone.
//
// It compares passages. A passage is a paragraph, except that a name and its directions go with the
// first spoken one. Names and single words recur so often that they would match by chance.
import diff
import ./paging { strands_name }
import ./script { Piece, Span, leading_number }

pub type Alignment { passages: List<Passage> }

// A passage of the issued text. Apart from `old_start`, its positions count the new text's words.
type Passage {
  old_start: Size,
  now: Span,      // the passage itself, or its share of what replaced it
  rewrite: Span,  // all that replaced it and the changed passages next to it
  is_unchanged: Bool,
}

pub fn Alignment.new(old_words: [Piece], new_words: [Piece]) -> Alignment {
  old_starts = passage_starts(old_words)
  new_starts = passage_starts(new_words)
  var passages = List<Passage>()

  for (before, after) in counterparts(keys(old_words, old_starts), keys(new_words, new_starts)) {
    rewrite = Span { start: new_starts[after.start], end: new_starts[after.end] }

    // The passages of a rewrite are shared out evenly among those that they replace.
    count = before.end - before.start
    for index in 0..count {
      first = after.start + (index * (after.end - after.start)).ceil_div(count)
      last = after.start + ((index + 1) * (after.end - after.start)).ceil_div(count)
      now = Span { start: new_starts[first], end: new_starts[last] }
      old_start = old_starts[before.start + index]
      old_end = old_starts[before.start + index + 1]
      is_unchanged = old_words[old_start..old_end] == new_words[now.start..now.end]
      passages.push(Passage { old_start, now, rewrite, is_unchanged })
    }
  }

  // A last, empty passage stands for the end of the text.
  end = Span { start: new_words.size, end: new_words.size }
  passages.push(Passage { old_start: old_words.size, now: end, rewrite: end, is_unchanged: true })
  Alignment { passages }
}

// Where each passage starts, followed by where the last one ends.
fn passage_starts(words: [Piece]) -> List<Size> {
  var starts = List<Size>()
  for at, word in words {
    if word.opens_block() or at == 0 or not (word.continues or strands_name(words[..at])) {
      starts.push(at)
    }
  }

  starts.push(words.size)
  starts
}

// A heading or a notice is known by its scene's number, so the one lines up with the other.
fn keys(words: [Piece], starts: [Size]) -> List<List<Piece>> {
  List.filled_by(starts.size - 1, index => {
    passage = words[starts[index]..starts[index + 1]]
    if passage[0].kind is :heading | :omitted {
      [Piece { kind: :heading, text: leading_number(passage[0].text) }]
    } else {
      copy passage
    }
  })
}

// Pairs each passage that's in both lists with itself, and each run between those with the other
// list's. Either run may be empty.
fn counterparts(old_keys: [List<Piece>], new_keys: [List<Piece>]) -> List<(Span, Span)> {
  var pairs = List<(Span, Span)>(), old_done: Size = 0, new_done: Size = 0
  for (before, after) in matches(old_keys, new_keys) {
    pairs.push((Span { start: old_done, end: before }, Span { start: new_done, end: after }))
    old_done = before + 1
    new_done = after + 1
    pairs.push((Span { start: before, end: old_done }, Span { start: after, end: new_done }))
  }

  pairs.push(
    (Span { start: old_done, end: old_keys.size }, Span { start: new_done, end: new_keys.size })
  )
  pairs
}

// The positions of the passages that are in both lists. Among equal passages, a diff may show one
// edit as an insertion here and a deletion pages later. So where there's a choice, a match is moved
// to keep in step with the next one.
fn matches(old_keys: [List<Piece>], new_keys: [List<Piece>]) -> List<(Size, Size)> {
  var pairs = List<(Size, Size)>(), next_shift = new_keys.size - old_keys.size
  for _, change in reverse diff.items(old_keys, new_keys) {
    :same(before, after) = change else continue
    old_at = max(before, after - next_shift)
    new_at = old_at + next_shift
    if old_keys[old_at] == new_keys[new_at] {
      pairs.push((old_at, new_at))
    } else {
      pairs.push((before, after))
      next_shift = after - before
    }
  }

  pairs.reversed()
}

fn Alignment.passage_at(self, old_at: Size) -> Passage {
  @passages[@passages.partition_point(passage => passage.old_start <= old_at) - 1]
}

// Where this word is now, if its passage is the same as far as there. Otherwise it's a guess, which
// may be past the end of the text.
pub fn Alignment.expected(self, old_at: Size) -> Size {
  passage = @passage_at(old_at)
  passage.now.start + (old_at - passage.old_start)
}

// Where a page break in front of this word belongs now. A passage that had a break inside it and
// has changed goes in front of the break.
pub fn Alignment.page_break(self, old_at: Size) -> Size {
  passage = @passage_at(old_at)
  if passage.is_unchanged or old_at == passage.old_start {
    @expected(old_at)
  } else {
    passage.now.end
  }
}

// All of the new text that this word may have become.
pub fn Alignment.reach(self, old_at: Size) -> Span { @passage_at(old_at).rewrite }
