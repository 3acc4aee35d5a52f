// A cue, such as "AYŞE (CONT'D)", says who is still speaking at the top of a page. Cues aren't
// stored, so they're worked out from the whole script.
import ./labels { Label }
import ./script { Page, Piece }

const continued = "(CONT'D)"

pub type Cues { by_page: Map<Label, Text> }

pub fn Cues.on(self, page: Label) -> read Text? { @by_page.get(page) }

pub fn Cues.of(pages: [Page]) -> Cues {
  var by_page = Map<Label, Text>(), speaker = ""
  for page in pages {
    if page.lines.first() is some(first) and cue_above(first, speaker) is some(cue) {
      by_page[page.label] = cue
    }

    follow(edit speaker, page.lines)
  }

  Cues { by_page }
}

// Keeps track of who is speaking through these lines or words. The name is empty if nobody is.
fn follow(edit speaker: Text, pieces: [Piece]) {
  for piece in pieces {
    if piece.is_mid_speech() { continue }
    if piece.kind is not :speaker or not piece.continues { speaker.clear() }
    if piece.kind is :speaker { speaker.add(piece.text) }
  }
}

fn cue_above(first: Piece, speaker: Str) -> Text? {
  if speaker.is_empty() or not first.is_mid_speech() { return none }
  if speaker.ends_with(continued) { copy speaker } else { "{speaker} {continued}" }
}
