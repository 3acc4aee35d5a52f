// Keeps each scene on its own pages, among the pages that go out anyway. Comparing paragraphs isn't
// enough, since a few that have moved can outweigh scenes in which every paragraph has changed.
import ./alignment { Alignment }
import ./chains { Place }
import ./heaviest { Weighted }
import ./ordering { those_in_order }
import ./page_scenes { scene_spans }
import ./passages { Counterparts, Heading, Passages }
import ./script { Piece, Span }
import ./texts { Texts }

// A scene weighs as much of the script's pages as it has. That's counted in tenths of a page, so
// that scenes which share a page each get their part.
const whole_page = 10

// An issued scene that could keep its pages, since its heading is still among the same ones.
data Candidate { number: Text, old_words: Span, heading: Heading, weight: Size }

// Mends an alignment that would push scenes off their pages. `staying` is the pages that don't go
// out, and `with_new_cue` those whose words are all there, but only under another cue.
pub fn realigned(
  take alignment: Alignment,
  texts: Texts,
  staying: [Place],
  with_new_cue: Set<Size>,
) -> Alignment {
  scenes = candidates(texts, staying, with_new_cue)
  matched = scenes.filter(scene => is_expected(scene.heading, alignment))
  others = scenes.filter(scene => not is_expected(scene.heading, alignment))
  if others.is_empty() and with_new_cue.is_empty() { return alignment }

  // First the headings that did match are anchored. The text between two anchors is short enough to
  // compare without its names, which finds a speech after a rename.
  issued = Passages.of(texts.old_words).without_names()
  revised = Passages.of(texts.new_words).without_names()
  pairs = passages.paired(issued, revised, in_order(matched).map(scene => scene.heading))
  closer = Alignment(issued, revised, pairs)

  // Any other heading is only worth anchoring if its scene's text is with it.
  loose = LooseHeadings(issued, revised, pairs)
  with_text = others.filter(scene => {
    is_expected(scene.heading, closer) or loose.took_text(scene, closer)
  })

  anchors = chosen(matched + with_text)
  if anchors.all(heading => is_expected(heading, closer)) { return closer }
  Alignment(issued, revised, passages.paired(issued, revised, anchors))
}

fn candidates(texts: Texts, staying: [Place], with_new_cue: Set<Size>) -> List<Candidate> {
  new_spans = Map<Text, Span>.of_pairs(scenes_with_headings(texts.new_words))
  scenes_with_headings(texts.old_words).filter_map(((number, old_words)) => {
    heading = Heading { before: old_words.start, after: (try new_spans.get(number)).start }
    if not is_among_same_pages(heading, texts.pages, staying) { return none }
    Candidate {
      number,
      old_words,
      heading,
      weight: weight_of(old_words, texts.pages, with_new_cue),
    }
  })
}

fn scenes_with_headings(words: [Piece]) -> List<(Text, Span)> {
  scene_spans(words)[1..].filter(((_, span)) => words[span.start].kind is :heading)
}

// Whether a heading is still between the same pages that stay, or on the same one.
fn is_among_same_pages(heading: Heading, pages: [Span], staying: [Place]) -> Bool {
  staying.partition_point(place => pages[place.page].end <= heading.before)
      == staying.partition_point(place => place.end <= heading.after)
    and staying.partition_point(place => pages[place.page].start <= heading.before)
      == staying.partition_point(place => place.start <= heading.after)
}

// Even the shortest scene weighs something. A page that only has a new cue doesn't count, or it
// could push other scenes off theirs.
fn weight_of(scene: Span, pages: [Span], with_new_cue: Set<Size>) -> Size {
  var total = 1
  for index in pages.partition_point(page => page.end <= scene.start)..pages.size {
    page = pages[index]
    if page.start >= scene.end { break }
    if page.size() == 0 or with_new_cue.has(index) { continue }
    total += whole_page * (min(page.end, scene.end) - max(page.start, scene.start)) / page.size()
  }

  total
}

// Where scenes have changed places, some have to leave their pages. The earlier candidates win,
// unless the heaviest choice keeps more scenes, or at least a page more.
fn chosen(scenes: [Candidate]) -> List<Heading> {
  likely = in_order(scenes)
  if likely.size < scenes.size {
    other = heaviest.choice(scenes.map(scene => Weighted {
      heading: scene.heading,
      weight: scene.weight,
    }))

    gain = other.weight - likely.sum(scene => scene.weight)
    if other.headings.size > likely.size or gain >= whole_page { return other.headings }
  }

  likely.map(scene => scene.heading)
}

fn in_order(scenes: [Candidate]) -> List<Candidate> {
  those_in_order(scenes, scene => (scene.heading.before, scene.heading.after))
}

fn is_expected(heading: Heading, alignment: Alignment) -> Bool {
  alignment.expected(heading.before) == heading.after
}

// What became of the headings that weren't paired with themselves, by their scenes' numbers.
type LooseHeadings {
  carried: Set<Text>,   // These moved, and took other passages along.
  replaced: Set<Text>,  // These have another heading in their place, in either text.
}

fn LooseHeadings.new(issued: Passages, revised: Passages, pairs: [Counterparts]) -> LooseHeadings {
  var left = Set<Text>(), arrived = Set<Text>(), replaced = Set<Text>()
  for pair in pairs {
    old_numbers = issued.scene_numbers(pair.before)
    new_numbers = revised.scene_numbers(pair.after)
    if pair.before.size() > pair.after.size() + 1 { left.extend(old_numbers) }
    if pair.after.size() > pair.before.size() + 1 { arrived.extend(new_numbers) }
    if not (old_numbers.is_empty() or new_numbers.is_empty()) {
      replaced.extend(old_numbers + new_numbers)
    }
  }

  LooseHeadings { carried: left.intersection(arrived), replaced }
}

// Whether a scene's text has gone along with its heading. It hasn't if the text is where it was and
// just the heading has gone, as when it's renumbered.
fn LooseHeadings.took_text(self, scene: Candidate, alignment: Alignment) -> Bool {
  @carried.has(scene.number)
    or not (@replaced.has(scene.number) or alignment.matches_any(scene.old_words))
}
