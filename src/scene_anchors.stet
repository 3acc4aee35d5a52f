// Keeps each scene on its own pages, among the pages that go out anyway. Comparing paragraphs isn't
// enough, since a few that have moved can outweigh scenes in which every paragraph has changed.
import ./alignment { Alignment }
import ./chains { Place }
import ./ordering { those_in_order }
import ./page_scenes { scene_spans }
import ./passages { Counterparts, Heading, Passages }
import ./script { Piece, Span }
import ./texts { Texts }

const page_weight = 10

// Mends an alignment that would push scenes off their pages. `staying` is the pages that don't go
// out, and `recued` those that have all their words under a new cue.
pub fn realigned(
  take alignment: Alignment,
  texts: Texts,
  staying: [Place],
  recued: Set<Size>,
) -> Alignment {
  new_spans = Map<Text, Span>.of_pairs(scenes_with_headings(texts.new_words))
  var matched = List<Heading>(), others = List<(Text, Span, Heading)>(), weights = Map<Size, Int>()
  for (number, span) in scenes_with_headings(texts.old_words) {
    scene = Heading { before: span.start, after: new_spans.get(number)?.start else continue }
    if not is_among_same_pages(scene, texts.pages, staying) { continue }

    weights[scene.before] = weight(span, texts.pages, recued)
    if is_expected(scene, alignment) {
      matched.push(scene)
    } else {
      others.push((number, span, scene))
    }
  }

  if others.is_empty() and recued.is_empty() { return alignment }

  // The text between two anchors is short enough to compare without its names.
  issued = Passages.of(texts.old_words).without_names()
  revised = Passages.of(texts.new_words).without_names()
  pairs = passages.paired(issued, revised, in_order(matched))
  closer = Alignment(issued, revised, pairs)
  loose = LooseHeadings(issued, revised, pairs)
  pushed = others.filter_map(((number, span, scene)) => {
    if is_expected(scene, closer) or loose.takes_text(number, span, closer) { scene } else { none }
  })

  anchors = chosen(matched + pushed, weights)
  if anchors.all(scene => is_expected(scene, closer)) { return closer }
  Alignment(issued, revised, passages.paired(issued, revised, anchors))
}

fn is_expected(heading: Heading, alignment: Alignment) -> Bool {
  alignment.expected(heading.before) == heading.after
}

// What became of the headings that weren't paired with themselves, by their scenes' numbers.
type LooseHeadings {
  carried: Set<Text>,   // These moved, and took other passages along.
  replaced: Set<Text>,  // These have another heading in their place, in either text.
}

fn LooseHeadings.new(issued: Passages, revised: Passages, pairs: [Counterparts]) -> LooseHeadings {
  var left = Set<Text>(), arrived = Set<Text>(), replaced = Set<Text>()
  for pair in pairs {
    old_numbers = issued.scene_numbers(pair.before)
    new_numbers = revised.scene_numbers(pair.after)
    if pair.before.size() > pair.after.size() + 1 { left.extend(old_numbers) }
    if pair.after.size() > pair.before.size() + 1 { arrived.extend(new_numbers) }
    if not (old_numbers.is_empty() or new_numbers.is_empty()) {
      replaced.extend(old_numbers + new_numbers)
    }
  }

  LooseHeadings { carried: left.intersection(arrived), replaced }
}

// Whether a scene's text has gone along with its heading, given its number and its old words. It
// hasn't if the text is where it was and just the heading has gone, as when it's renumbered.
fn LooseHeadings.takes_text(self, number: Str, words: Span, alignment: Alignment) -> Bool {
  @carried.has(number) or not (@replaced.has(number) or alignment.matches_any(words))
}

fn scenes_with_headings(words: [Piece]) -> List<(Text, Span)> {
  scene_spans(words)[1..].filter(((_, span)) => words[span.start].kind is :heading)
}

// Where scenes have changed places, some have to leave their pages. The earlier candidate wins,
// unless the heaviest choice keeps more scenes, or at least a page more.
fn chosen(candidates: [Heading], weights: Map<Size, Int>) -> List<Heading> {
  likely = in_order(candidates)
  if likely.size == candidates.size { return likely }

  // Each scene gets as many places in a row as its weight, so the longest chain is the heaviest.
  room = weights.values().max() else panic("there are candidates")
  places = candidates.flat_map(scene => List.filled_by(weights[scene.before], at => {
    start = scene.after * room + at
    Place { page: scene.before * room + at, start, end: start + 1 }
  }))

  chain = chains.longest(places, _ => 0)
  heaviest = chain
    .filter(place => place.page % room == 0)
    .map(place => Heading { before: place.page / room, after: place.start / room })
  gain = chain.size - likely.sum(scene => weights[scene.before])
  if heaviest.size > likely.size or gain >= page_weight { heaviest } else { likely }
}

fn in_order(candidates: [Heading]) -> List<Heading> {
  those_in_order(candidates, heading => (heading.before, heading.after))
}

// Whether a heading is still between the same pages that stay, or on the same one.
fn is_among_same_pages(scene: Heading, pages: [Span], staying: [Place]) -> Bool {
  staying.partition_point(place => pages[place.page].end <= scene.before)
      == staying.partition_point(place => place.end <= scene.after)
    and staying.partition_point(place => pages[place.page].start <= scene.before)
      == staying.partition_point(place => place.start <= scene.after)
}

// How much of the script's pages a scene has. A page that only has a new cue doesn't count, or it
// could push other scenes off theirs.
fn weight(scene: Span, pages: [Span], recued: Set<Size>) -> Int {
  var total = 1
  for index in pages.partition_point(page => page.end <= scene.start)..pages.size {
    page = pages[index]
    if page.start >= scene.end { break }
    if page.size() == 0 or recued.has(index) { continue }
    total += page_weight * (min(page.end, scene.end) - max(page.start, scene.start)) / page.size()
  }

  total
}
