// Looks for a page's words anywhere in a text, without reading through the text for each page.
import ./paging { strands_name }
import ./script { Piece, Span }

// Whether the text has this page at `start`. A place that would part a name from its speech doesn't
// count.
pub fn has_page_at(text: [Piece], page: [Piece], start: Int) -> Bool {
  0 <= start <= text.size - page.size
    and text[start..start + page.size] == page
    and not strands_name(text[..start])
    and not strands_name(text[..start + page.size])
}

pub type Concordance { pub readonly text: [Piece], positions: Map<Piece, List<Size>> }
  claim every at, word in @text { @positions.get(word) is some(all) and all.has(at) }

pub fn Concordance.new(text: [Piece]) -> Concordance {
  claim result.text == text

  var positions = Map<Piece, List<Size>>()
  for at, word in text {
    invariant every done in 0..at { positions.get(text[done]) is some(all) and all.has(done) }

    positions.get_or_insert(word, []).push(at)
  }

  Concordance { text, positions }
}

// Every position in `range` at which the text has this page.
pub fn Concordance.starts(self, page: [Piece], range: Span) -> List<Int> {
  require page.size > 0
  claim every start: Int {
    result.has(start) == (range.has(start) and has_page_at(@text, page, start))
  }

  offset = @rarest_word(page)
  all = @positions.get(page[offset]) else return []
  all.map(at => at - offset).filter(start => range.has(start) and has_page_at(@text, page, start))
}

// Whether the text has this page anywhere in `range` but at `own_start`.
pub fn Concordance.has_elsewhere(self, page: [Piece], own_start: Size, range: Span) -> Bool {
  require page.size > 0
  claim result == any start: Int {
    start != own_start and range.has(start) and has_page_at(@text, page, start)
  }

  offset = @rarest_word(page)
  all = @positions.get(page[offset]) else return false
  all.any(at => {
    start = at - offset
    start != own_start and range.has(start) and has_page_at(@text, page, start)
  })
}

fn Concordance.rarest_word(self, page: [Piece]) -> Size {
  require page.size > 0
  claim result < page.size

  page.find_min_by(word => @positions.get(word)?.size else 0) else panic("the page has words")
}
