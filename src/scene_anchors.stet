// Keeps each scene on its own pages, among the pages that go out anyway. Comparing paragraphs isn't
// enough, since a few that have moved can outweigh scenes in which every paragraph has changed.
import ./alignment { Alignment, Heading }
import ./chains { Place }
import ./ordering { those_in_order }
import ./page_scenes { scene_spans }
import ./script { Piece, Span }
import ./texts { Texts }

const page_weight = 10

// Mends an alignment that would push scenes off their pages. `staying` is the pages that don't go
// out, and `recued` those that have all their words under a new cue.
pub fn realigned(
  take alignment: Alignment,
  texts: Texts,
  staying: [Place],
  recued: Set<Size>,
) -> Alignment {
  new_spans = Map<Text, Span>.of_pairs(scenes_with_headings(texts.new_words))
  var matched = List<Heading>(), others = List<(Text, Span, Heading)>(), weights = Map<Size, Int>()
  for (number, span) in scenes_with_headings(texts.old_words) {
    scene = Heading { before: span.start, after: new_spans.get(number)?.start else continue }
    if not is_among_same_pages(scene, texts.pages, staying) { continue }

    weights[scene.before] = weight(span, texts.pages, recued)
    if alignment.has(scene) { matched.push(scene) } else { others.push((number, span, scene)) }
  }

  if others.is_empty() and recued.is_empty() { return alignment }
  closer = Alignment.by_scenes(texts.old_words, texts.new_words, in_order(matched))
  pushed = others.filter_map(((number, span, scene)) => {
    if closer.has(scene) or closer.carries_off(number, span) { scene } else { none }
  })

  anchors = chosen(matched + pushed, weights)
  if anchors.all(scene => closer.has(scene)) { return closer }
  Alignment.by_scenes(texts.old_words, texts.new_words, anchors)
}

fn scenes_with_headings(words: [Piece]) -> List<(Text, Span)> {
  scene_spans(words)[1..].filter(((_, span)) => words[span.start].kind is :heading)
}

// Where scenes have changed places, some have to leave their pages. The earlier candidate wins,
// unless the heaviest choice keeps more scenes, or at least a page more.
fn chosen(candidates: [Heading], weights: Map<Size, Int>) -> List<Heading> {
  likely = in_order(candidates)
  if likely.size == candidates.size { return likely }

  // Each scene gets as many places in a row as its weight, so the longest chain is the heaviest.
  room = weights.values().max() else panic("there are candidates")
  places = candidates.flat_map(scene => List.filled_by(weights[scene.before], at => {
    start = scene.after * room + at
    Place { page: scene.before * room + at, start, end: start + 1 }
  }))

  chain = chains.longest(places, _ => 0)
  heaviest = chain
    .filter(place => place.page % room == 0)
    .map(place => Heading { before: place.page / room, after: place.start / room })
  gain = chain.size - likely.sum(scene => weights[scene.before])
  if heaviest.size > likely.size or gain >= page_weight { heaviest } else { likely }
}

fn in_order(candidates: [Heading]) -> List<Heading> {
  those_in_order(candidates, heading => (heading.before, heading.after))
}

// Whether a heading is still between the same pages that stay, or on the same one.
fn is_among_same_pages(scene: Heading, pages: [Span], staying: [Place]) -> Bool {
  staying.partition_point(place => pages[place.page].end <= scene.before)
      == staying.partition_point(place => place.end <= scene.after)
    and staying.partition_point(place => pages[place.page].start <= scene.before)
      == staying.partition_point(place => place.start <= scene.after)
}

// How much of the script's pages a scene has. A page that only has a new cue doesn't count, or it
// could push other scenes off theirs.
fn weight(scene: Span, pages: [Span], recued: Set<Size>) -> Int {
  var total = 1
  for index in pages.partition_point(page => page.end <= scene.start)..pages.size {
    page = pages[index]
    if page.start >= scene.end { break }
    if page.size() == 0 or recued.has(index) { continue }
    total += page_weight * (min(page.end, scene.end) - max(page.start, scene.start)) / page.size()
  }

  total
}
