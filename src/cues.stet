// A cue, such as "AYŞE (CONT'D)", says who is still speaking at the top of a page. Cues aren't
// stored, so they're worked out from the whole script.
import ./chains { Place }
import ./labels { Label }
import ./script { Page, Piece }
import ./texts { Texts }

const continued = "(CONT'D)"

// The whole name over the speech that these lines or words end in. It's empty if they end in none.
spec fn speaker_after(pieces: [Piece]) -> [u8] {
  last = pieces.last() else return []
  earlier = speaker_after(pieces[..pieces.size - 1])
  match last.kind {
    :speech | :direction => earlier
    :speaker => if last.continues { earlier + last.text.bytes } else { last.text.bytes }
    :heading | :omitted | :action => []
  }
}

// The cue of a page that opens with `first`, after all that comes `before` it in the script.
spec fn cue_between(before: [Piece], first: Piece) -> [u8]? {
  name = speaker_after(before)
  if first.kind is not :speech | :direction or name.is_empty() { return none }
  if name.ends_with("(CONT'D)") { name } else { name + " (CONT'D)".bytes }
}

spec fn lines_of(pages: [Page]) -> [Piece] { pages.flat_map(page => page.lines) }

// The cue that this page of a script should have. A blank page has none.
spec fn cue_of_page(pages: [Page], at: Int) -> [u8]? {
  page = try pages.get(at)
  cue_between(lines_of(pages[..at]), try page.lines.first())
}

// At this place the page would still have the cue that it has, or still have none.
pub spec fn keeps_cue(place: Place, texts: Texts) -> Bool {
  page = texts.pages.get(place.page) else return false
  cue_at(texts.old_words, page.start) == cue_at(texts.new_words, place.start)
}

spec fn cue_at(words: [Piece], start: Int) -> [u8]? {
  first = try words.get(start)
  cue_between(words[..start], first)
}

pub type Cues { by_page: Map<Label, Text> }

pub fn Cues.on(self, page: Label) -> Str? { @by_page.get(page) }

pub fn Cues.of(pages: [Page]) -> Cues {
  // The old reader refuses a script in which two pages have one number.
  spec is_script = every at in 0..pages.size {
    every earlier in 0..at { pages[earlier].label != pages[at].label }
  }

  claim if is_script {
    every at, page in pages { result.on(page.label)?.bytes == cue_of_page(pages, at) }
  }

  var by_page = Map<Label, Text>(), speaker = ""
  for done, page in pages {
    invariant speaker.bytes == speaker_after(lines_of(pages[..done]))
    invariant if is_script {
      every at, other in pages {
        by_page.get(other.label)?.bytes == if at < done { cue_of_page(pages, at) } else { none }
      }
    }

    if page.lines.first() is some(first) and cue_above(first, speaker) is some(cue) {
      by_page[page.label] = cue
    }

    follow(edit speaker, page.lines)
    prove speaker.bytes == speaker_after(lines_of(pages[..done]) + page.lines)
  }

  Cues { by_page }
}

// The cues of a script, and those of a later one.
pub data CueChanges { before: Cues, after: Cues }

pub fn CueChanges.between(earlier: [Page], later: [Page]) -> CueChanges {
  CueChanges { before: Cues.of(earlier), after: Cues.of(later) }
}

// Whether a page's cue names someone else now, or has come or gone.
pub fn CueChanges.has(self, page: Label) -> Bool { @before.on(page) != @after.on(page) }

// The cue that would stand above one of a page's words, if the page were broken there.
pub fn Cues.at_word(self, page: Label, words: [Piece], at: Size) -> Text? {
  if words[..=at].all(word => word.is_mid_speech()) { return copy try @on(page) }

  var speaker = ""
  follow(edit speaker, words[..at])
  cue_above(words[at], speaker)
}

// The places where a page's cue wouldn't change.
pub fn unchanged_at(places: [Place], texts: Texts) -> List<Place> {
  claim every place: Place {
    result.has(place) == (places.has(place) and keeps_cue(place, texts))
  }

  old_cues = cues_at(texts.old_words, places.map(place => texts.pages[place.page].start))
  new_cues = cues_at(texts.new_words, places.map(place => place.start))
  places.filter(place => old_cues.get(texts.pages[place.page].start) == new_cues.get(place.start))
}

// The cue that a page would have if it opened with each of these words.
fn cues_at(words: [Piece], starts: [Size]) -> Map<Size, Text> {
  claim every start in starts { result.get(start)?.bytes == cue_at(words, start) }

  var found = Map<Size, Text>(), speaker = "", done: Size = 0
  in_order = starts.sorted()
  for at, start in in_order {
    invariant done <= words.size and speaker.bytes == speaker_after(words[..done])
    invariant every other: Size {
      found.get(other)?.bytes == if in_order[..at].has(other) { cue_at(words, other) } else { none }
    }

    follow(edit speaker, words[done..start])
    if cue_above(words[start], speaker) is some(cue) { found[start] = cue }
    done = start
  }

  found
}

// Keeps track of who is speaking through these lines or words. The name is empty if nobody is.
fn follow(edit speaker: Text, pieces: [Piece]) {
  claim every before: List<Piece> {
    if (old speaker).bytes == speaker_after(before) {
      speaker.bytes == speaker_after(before + pieces)
    }
  }

  for piece in pieces {
    if piece.is_mid_speech() { continue }
    if piece.kind is not :speaker or not piece.continues { speaker.clear() }
    if piece.kind is :speaker { speaker.add(piece.text) }
  }
}

fn cue_above(first: Piece, speaker: Str) -> Text? {
  if speaker.is_empty() or not first.is_mid_speech() { return none }
  if speaker.ends_with(continued) { copy speaker } else { "{speaker} {continued}" }
}

// No cue names anyone else: whatever comes before a name, and however long the speech after it is.
pub proof fn names_its_own_speaker(before: [Piece], name: [Piece], speech: [Piece]) {
  require not name.is_empty()
  require every at, line in name { line.kind is :speaker and line.continues == (at > 0) }
  require every line in speech { line.kind is :speech | :direction }
  decreases name.size + speech.size
  claim speaker_after(before + name + speech) == name.flat_map(line => line.text.bytes)

  if not speech.is_empty() {
    names_its_own_speaker(before, name, speech[..speech.size - 1])
  } else if name.size > 1 {
    names_its_own_speaker(before, name[..name.size - 1], [])
  }
}
