// Lines up the issued words with the new ones, to say where each place in the old text has gone.
import ./passages { Counterparts, Passages }
import ./script { Piece, Span }

pub type Alignment { passages: List<Passage> }

// A passage of the issued text. Apart from `old_start`, its positions count the new text's words.
type Passage {
  old_start: Size,
  now: Span,         // the passage itself, or its share of what replaced it
  rewrite: Span,     // all that replaced it and the changed passages next to it
  is_matched: Bool,  // It may have another name or heading, which wasn't compared.
  is_unchanged: Bool,
}

pub fn Alignment.new(issued: Passages, revised: Passages, pairs: [Counterparts]) -> Alignment {
  var all = List<Passage>()
  for pair in pairs {
    rewrite = revised.word_span(pair.after)
    for at in pair.before.start..pair.before.end {
      (own, share) = (Span { start: at, end: at + 1 }, share_of(pair, at))
      (was, now) = (issued.word_span(own), revised.word_span(share))
      all.push(Passage {
        old_start: was.start,
        now,
        rewrite,
        is_matched: issued.are_alike(own, revised, share),
        is_unchanged: issued.words[was.start..was.end] == revised.words[now.start..now.end],
      })
    }
  }

  // A last, empty passage stands for the end of the text.
  end = Span { start: revised.words.size, end: revised.words.size }
  all.push(Passage {
    old_start: issued.words.size,
    now: end,
    rewrite: end,
    is_matched: true,
    is_unchanged: true,
  })

  Alignment { passages: all }
}

// Compares the whole of the two texts, names and all.
pub fn Alignment.of_words(old_words: [Piece], new_words: [Piece]) -> Alignment {
  (issued, revised) = (Passages.of(old_words), Passages.of(new_words))
  Alignment(issued, revised, passages.paired(issued, revised, []))
}

// The passages of a rewrite are shared out evenly among those that they replace.
fn share_of(pair: Counterparts, old_passage: Size) -> Span {
  index = old_passage - pair.before.start
  Span {
    start: pair.after.start + (index * pair.after.size()).ceil_div(pair.before.size()),
    end: pair.after.start + ((index + 1) * pair.after.size()).ceil_div(pair.before.size()),
  }
}

fn Alignment.passage_at(self, old_at: Size) -> Passage {
  @passages[@passages.partition_point(passage => passage.old_start <= old_at) - 1]
}

// Where this word is now, if its passage is the same as far as there. Otherwise it's a guess, which
// may be past the end of the text.
pub fn Alignment.expected(self, old_at: Size) -> Size {
  passage = @passage_at(old_at)
  passage.now.start + (old_at - passage.old_start)
}

// Where a page break in front of this word belongs now. A passage that had a break inside it and
// has changed goes in front of the break.
pub fn Alignment.page_break(self, old_at: Size) -> Size {
  passage = @passage_at(old_at)
  if passage.is_unchanged or old_at == passage.old_start {
    @expected(old_at)
  } else {
    passage.now.end
  }
}

// All of the new text that this word may have become.
pub fn Alignment.reach(self, old_at: Size) -> Span { @passage_at(old_at).rewrite }

// Whether any passage that starts among these old words was found again.
pub fn Alignment.matches_any(self, words: Span) -> Bool {
  first = @passages.partition_point(passage => passage.old_start < words.start)
  end = @passages.partition_point(passage => passage.old_start < words.end)
  @passages[first..end].any(passage => passage.is_matched)
}

// Whether a place in the new text overlaps what these old words may have become.
pub fn Alignment.reaches(self, words: Span, place: Span) -> Bool {
  @reach(words.start).start < place.end and place.start < @reach(words.end - 1).end
}
