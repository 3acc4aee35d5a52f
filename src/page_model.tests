// The tests' own way to tell which pages could stay. It works on the text alone, and knows nothing
// of how the program matches pages.
import ./script { Page, Piece }

// The text of some lines, with a newline and the kind's code in front of each paragraph.
pub fn flat(lines: [Piece]) -> Text {
  lines
      .map(line => if line.continues { line.text } else { " \n{line.kind.code}{line.text}" })
      .join("")
    + " "
}

// The new pages between the nearest ones on either side of `previous[index]` that kept their text.
pub fn between_kept(previous: [Page], index: Size, pages: [Page]) -> List<Page> {
  before = previous[..index].last_where(page => not page.lines.is_empty() and pages.has(page))
  after = previous[index..].first_where(page => not page.lines.is_empty() and pages.has(page))
  pages.filter(page => {
    not (before is some(low) and page.label <= low.label)
      and not (after is some(high) and page.label >= high.label)
  })
}

// The samples repeat their directions, so a page with nothing else can't be told from another.
pub fn is_recognizable(page: Page) -> Bool { page.lines.any(line => line.kind is not :direction) }

// Where the new pages have the text of each earlier one, leaving out those that have changed.
pub fn unchanged_positions(previous: [Page], pages: [Page]) -> List<Size> {
  text = flat(pages.flat_map(page => page.lines))
  previous.filter(is_recognizable).filter_map(page => text.find_bytes(flat(page.lines)))
}

// The most of these that can be picked in rising order.
pub fn most_in_order(positions: [Size]) -> Int {
  var best = List.filled(positions.size, 1)
  for last in 0..positions.size {
    for before in 0..last {
      if positions[before] < positions[last] { best[last] = max(best[last], best[before] + 1) }
    }
  }

  best.max() else 0
}

pub fn kept_count(previous: [Page], pages: [Page]) -> Int {
  previous.count(page => not page.lines.is_empty() and pages.has(page))
}
