// Lines up the issued words with the new ones, to say where each place in the old text has gone.
//
// It compares passages. A passage is a paragraph, except that a name and its directions go with the
// first spoken one. Names and single words recur so often that they would match by chance.
import diff
import ./paging { strands_name }
import ./script { Piece, Span, leading_number }

// A scene's heading, by its position among the old words and among the new ones.
pub data Heading { before: Size, after: Size }

// A passage that's in both texts, by its position among the passages of each.
data Match { before: Size, after: Size }

pub type Alignment {
  passages: List<Passage>,
  carried: Set<Text>,   // the numbers of the headings that moved, and took other passages along
  replaced: Set<Text>,  // those of the headings that have another in their place, in either text
}

// A passage of the issued text. Apart from `old_start`, its positions count the new text's words.
type Passage {
  old_start: Size,
  now: Span,         // the passage itself, or its share of what replaced it
  rewrite: Span,     // all that replaced it and the changed passages next to it
  is_matched: Bool,  // It may have another name or heading, which wasn't compared.
  is_unchanged: Bool,
}

pub fn Alignment.new(old_words: [Piece], new_words: [Piece]) -> Alignment {
  lined_up(old_words, new_words, none)
}

// Holds these headings together, given where they are among the words, and compares the text
// between them. That's narrow enough to leave out the names, so a speech is still found after a
// rename.
pub fn Alignment.by_scenes(
  old_words: [Piece],
  new_words: [Piece],
  anchors: [Heading],
) -> Alignment {
  lined_up(old_words, new_words, anchors)
}

fn lined_up(old_words: [Piece], new_words: [Piece], anchors: [Heading]?) -> Alignment {
  old_starts = passage_starts(old_words)
  new_starts = passage_starts(new_words)
  old_keys = keys(old_words, old_starts, has_names: anchors is none)
  new_keys = keys(new_words, new_starts, has_names: anchors is none)
  fixed = (anchors else []).map(heading => Match {
    before: old_starts.partition_point(start => start < heading.before),
    after: new_starts.partition_point(start => start < heading.after),
  })

  var passages = List<Passage>(), left = Set<Text>(), arrived = Set<Text>(), replaced = Set<Text>()
  for (before, after) in counterparts(old_keys, new_keys, fixed) {
    old_numbers = numbers(old_keys[before.start..before.end])
    new_numbers = numbers(new_keys[after.start..after.end])
    if before.size() > after.size() + 1 { left.extend(old_numbers) }
    if after.size() > before.size() + 1 { arrived.extend(new_numbers) }
    if not (old_numbers.is_empty() or new_numbers.is_empty()) {
      replaced.extend(old_numbers + new_numbers)
    }

    rewrite = Span { start: new_starts[after.start], end: new_starts[after.end] }

    // The passages of a rewrite are shared out evenly among those that they replace.
    count = before.end - before.start
    for index in 0..count {
      first = after.start + (index * (after.end - after.start)).ceil_div(count)
      last = after.start + ((index + 1) * (after.end - after.start)).ceil_div(count)
      now = Span { start: new_starts[first], end: new_starts[last] }
      old_start = old_starts[before.start + index]
      old_end = old_starts[before.start + index + 1]
      is_unchanged = old_words[old_start..old_end] == new_words[now.start..now.end]
      is_matched = last == first + 1 and old_keys[before.start + index] == new_keys[first]
      passages.push(Passage { old_start, now, rewrite, is_matched, is_unchanged })
    }
  }

  // A last, empty passage stands for the end of the text.
  end = Span { start: new_words.size, end: new_words.size }
  passages.push(Passage {
    old_start: old_words.size,
    now: end,
    rewrite: end,
    is_matched: true,
    is_unchanged: true,
  })

  Alignment { passages, carried: left.intersection(arrived), replaced }
}

// Where each passage starts, followed by where the last one ends.
fn passage_starts(words: [Piece]) -> List<Size> {
  var starts = List<Size>()
  for at, word in words {
    if word.opens_block() or at == 0 or not (word.continues or strands_name(words[..at])) {
      starts.push(at)
    }
  }

  starts.push(words.size)
  starts
}

// A heading or a notice is known by its scene's number, so the one lines up with the other.
fn keys(words: [Piece], starts: [Size], has_names: Bool) -> List<List<Piece>> {
  List.filled_by(starts.size - 1, index => {
    passage = words[starts[index]..starts[index + 1]]
    if passage[0].kind is :heading | :omitted {
      [Piece { kind: :heading, text: leading_number(passage[0].text) }]
    } else if has_names or passage[0].kind is not :speaker {
      copy passage
    } else {
      [Piece { kind: :speaker, text: "" }] + passage.filter(word => word.kind is not :speaker)
    }
  })
}

fn numbers(passage_keys: [List<Piece>]) -> List<Text> {
  passage_keys.filter(key => key[0].kind is :heading).map(key => key[0].text)
}

// Pairs each passage that's in both lists with itself, and each run between those with the other
// list's. Either run may be empty.
fn counterparts(
  old_keys: [List<Piece>],
  new_keys: [List<Piece>],
  fixed: [Match],
) -> List<(Span, Span)> {
  var pairs = List<(Span, Span)>(), old_done: Size = 0, new_done: Size = 0
  for (before, after) in matches_between(fixed, old_keys, new_keys) {
    pairs.push((Span { start: old_done, end: before }, Span { start: new_done, end: after }))
    old_done = before + 1
    new_done = after + 1
    pairs.push((Span { start: before, end: old_done }, Span { start: after, end: new_done }))
  }

  pairs.push(
    (Span { start: old_done, end: old_keys.size }, Span { start: new_done, end: new_keys.size })
  )
  pairs
}

// The fixed passages, and the matches in each stretch between them.
fn matches_between(
  fixed: [Match],
  old_keys: [List<Piece>],
  new_keys: [List<Piece>],
) -> List<(Size, Size)> {
  var pairs = List<(Size, Size)>(), old_done: Size = 0, new_done: Size = 0
  for next in fixed + [Match { before: old_keys.size, after: new_keys.size }] {
    for (before, after) in matches(
      old_keys[old_done..next.before],
      new_keys[new_done..next.after],
    ) {
      pairs.push((old_done + before, new_done + after))
    }

    if next.before < old_keys.size { pairs.push((next.before, next.after)) }
    (old_done, new_done) = (next.before + 1, next.after + 1)
  }

  pairs
}

// The positions of the passages that are in both lists. Among equal passages, a diff may show one
// edit as an insertion here and a deletion pages later. So where there's a choice, a match is moved
// to keep in step with the next one.
fn matches(old_keys: [List<Piece>], new_keys: [List<Piece>]) -> List<(Size, Size)> {
  var pairs = List<(Size, Size)>(), next_shift = new_keys.size - old_keys.size
  for _, change in reverse diff.items(old_keys, new_keys) {
    :same(before, after) = change else continue
    old_at = max(before, after - next_shift)
    new_at = old_at + next_shift
    if old_keys[old_at] == new_keys[new_at] {
      pairs.push((old_at, new_at))
    } else {
      pairs.push((before, after))
      next_shift = after - before
    }
  }

  pairs.reversed()
}

fn Alignment.passage_at(self, old_at: Size) -> Passage {
  @passages[@passages.partition_point(passage => passage.old_start <= old_at) - 1]
}

// Where this word is now, if its passage is the same as far as there. Otherwise it's a guess, which
// may be past the end of the text.
pub fn Alignment.expected(self, old_at: Size) -> Size {
  passage = @passage_at(old_at)
  passage.now.start + (old_at - passage.old_start)
}

// Where a page break in front of this word belongs now. A passage that had a break inside it and
// has changed goes in front of the break.
pub fn Alignment.page_break(self, old_at: Size) -> Size {
  passage = @passage_at(old_at)
  if passage.is_unchanged or old_at == passage.old_start {
    @expected(old_at)
  } else {
    passage.now.end
  }
}

// All of the new text that this word may have become.
pub fn Alignment.reach(self, old_at: Size) -> Span { @passage_at(old_at).rewrite }

// Whether a heading is expected just where it is, given its position among the words.
pub fn Alignment.has(self, heading: Heading) -> Bool { @expected(heading.before) == heading.after }

// Whether a scene whose heading wasn't matched would be moved, given its number and its old words.
// It wouldn't if its text is where it was and just the heading has gone, as when it's renumbered.
pub fn Alignment.carries_off(self, number: Str, scene: Span) -> Bool {
  first = @passages.partition_point(passage => passage.old_start < scene.start)
  end = @passages.partition_point(passage => passage.old_start < scene.end)
  @carried.has(number)
    or not (@replaced.has(number) or @passages[first..end].any(passage => passage.is_matched))
}

// Whether a place in the new text overlaps what these old words may have become.
pub fn Alignment.reaches(self, words: Span, place: Span) -> Bool {
  @reach(words.start).start < place.end and place.start < @reach(words.end - 1).end
}
