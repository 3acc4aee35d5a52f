// Pairs the issued text with the new one, a passage at a time.
//
// A passage is a paragraph, except that a name and its directions go with the first spoken one.
// Names and single words recur so often that they would match by chance.
import diff
import ./numbering { leading_number }
import ./paging { strands_name }
import ./script { Piece, Span }

pub type Passages {
  pub readonly words: [Piece],
  starts: List<Size>,       // followed by where the last one ends
  keys: List<List<Piece>>,  // what's compared of each
}

// A scene's heading, by its position among the old words and among the new ones.
pub data Heading { before: Size, after: Size }

// Some old passages, and the new ones that stand in their place. Either may be empty.
pub data Counterparts { before: Span, after: Span }

// A passage that's in both texts, by its position among the passages of each.
data Match { before: Size, after: Size }

pub fn Passages.of(words: [Piece]) -> Passages {
  var starts = List<Size>()
  for at, word in words {
    if word.opens_block() or at == 0 or not (word.continues or strands_name(words[..at])) {
      starts.push(at)
    }
  }

  starts.push(words.size)
  keys = List.filled_by(starts.size - 1, index => key_of(words[starts[index]..starts[index + 1]]))
  Passages { words, starts, keys }
}

// A heading or a notice is known by its scene's number, so the one lines up with the other.
fn key_of(passage: [Piece]) -> List<Piece> {
  if passage[0].kind is not :heading | :omitted { return copy passage }
  [Piece { kind: :heading, text: leading_number(passage[0].text) }]
}

// The same passages, of which a speech still matches after a rename.
pub fn Passages.without_names(take self) -> Passages {
  for edit key in @keys {
    if key[0].kind is not :speaker { continue }
    key.retain(word => word.kind is not :speaker)
    key.insert(0, Piece { kind: :speaker, text: "" })
  }

  self
}

// The words that these passages have.
pub fn Passages.word_span(self, passages: Span) -> Span {
  Span { start: @starts[passages.start], end: @starts[passages.end] }
}

// Whether some of these passages compare equal to some of another text's.
pub fn Passages.are_alike(self, own: Span, other: Passages, others: Span) -> Bool {
  @keys[own.start..own.end] == other.keys[others.start..others.end]
}

// The numbers of the headings and notices among these passages.
pub fn Passages.scene_numbers(self, passages: Span) -> List<Text> {
  @keys[passages.start..passages.end].filter(key => key[0].kind is :heading).map(key => key[0].text)
}

fn Passages.position_of(self, word: Size) -> Size { @starts.partition_point(start => start < word) }

// Pairs each passage that's in both texts with itself, and each run between those with the other
// text's. Each of `anchors`, which are in order, is paired whatever the text around it says.
pub fn paired(issued: Passages, revised: Passages, anchors: [Heading]) -> List<Counterparts> {
  fixed = anchors.map(heading => Match {
    before: issued.position_of(heading.before),
    after: revised.position_of(heading.after),
  })

  var pairs = List<Counterparts>(), done = Match { before: 0, after: 0 }
  for found in matches_around(fixed, issued.keys, revised.keys) {
    pairs.push(between(done, found))
    done = found.following()
    pairs.push(between(found, done))
  }

  pairs.push(between(done, Match { before: issued.keys.size, after: revised.keys.size }))
  pairs
}

fn Match.following(self) -> Match { Match { before: @before + 1, after: @after + 1 } }

fn between(start: Match, end: Match) -> Counterparts {
  Counterparts {
    before: Span { start: start.before, end: end.before },
    after: Span { start: start.after, end: end.after },
  }
}

// The fixed matches, and those in each stretch between them.
fn matches_around(fixed: [Match], old_keys: [List<Piece>], new_keys: [List<Piece>]) -> List<Match> {
  var all = List<Match>(), done = Match { before: 0, after: 0 }
  for next in fixed + [Match { before: old_keys.size, after: new_keys.size }] {
    for found in matches(old_keys[done.before..next.before], new_keys[done.after..next.after]) {
      all.push(Match { before: done.before + found.before, after: done.after + found.after })
    }

    if next.before < old_keys.size { all.push(next) }
    done = next.following()
  }

  all
}

// Among equal passages, a diff may show one edit as an insertion here and a deletion pages later.
// So where there's a choice, a match is moved to keep in step with the next one.
fn matches(old_keys: [List<Piece>], new_keys: [List<Piece>]) -> List<Match> {
  var found = List<Match>(), next_shift = new_keys.size - old_keys.size
  for _, change in reverse diff.items(old_keys, new_keys) {
    :same(before, after) = change else continue
    old_at = max(before, after - next_shift)
    new_at = old_at + next_shift
    if old_keys[old_at] == new_keys[new_at] {
      found.push(Match { before: old_at, after: new_at })
    } else {
      found.push(Match { before, after })
      next_shift = after - before
    }
  }

  found.reversed()
}
