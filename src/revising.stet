// Fits a new draft onto a locked script's pages, and proposes the sheets to issue.
import ./close_places { next_starts }
import ./cues { CueChanges }
import ./keeping
import ./labels { Label }
import ./locked_script { LockedScript }
import ./notices
import ./paging { height, page_height, paginate, strands_name }
import ./script { Page, Paragraph, Piece, next_revision }
import ./swapping { swap_in }
import ./texts { Texts }
import ./wrapping { words_by_page, words_of_lines, words_of_paragraphs, wrap }

// The sheets so far, and the pages of text that are still waiting for a number.
type Sheets {
  revision: Size,
  max_height: Size,
  issued: List<Page> = [],
  waiting: Deque<List<Piece>> = Deque(),
}

pub fn sheets_for(
  script: LockedScript,
  draft: [Paragraph],
  max_height: Size = page_height,
) -> List<Page> {
  previous = script.pages
  words = words_of_paragraphs(notices.with_notices(previous, draft))
  (old_words, old_spans) = words_by_page(previous)
  plan = keeping.plan(Texts { pages: old_spans, old_words, new_words: words })
  next_intact = next_starts(plan.intact, words.size)

  var sheets = Sheets { revision: next_revision(previous), max_height }
  var last = Label { number: 0 }  // Text in front of page 1 goes on 0A.
  var done: Size = 0
  for index, page in previous {
    if plan.intact[index] is some(span) {
      sheets.queue(wrap(words[done..span.start]))
      sheets.add_lettered_pages(last, page.label)
      done = span.end
    } else {
      // A page that has changed takes the text up to where the next page now starts.
      is_last_to_change = index + 1 == previous.size or plan.intact[index + 1] is not none
      wanted = if is_last_to_change {
        next_intact[index]
      } else {
        plan.alignment.page_break(old_spans[index].end)
      }

      var end = allowed_break(words, done, min(wanted, next_intact[index]))
      if end < next_intact[index] and parted_heading(words, done, end) is some(heading) {
        // The heading goes with its scene, unless it's all that its own page has left.
        is_alone = heading == done and sheets.waiting.is_empty()
        if not (is_alone and (page.lines.first()?.opens_scene() else false)) { end = heading }
      }

      sheets.refill(page, last, wrap(words[done..end]))
      done = end
    }

    last = page.label
  }

  sheets.queue(wrap(words[done..]))
  sheets.add_lettered_pages(last, none)
  with_changed_cues(previous, sheets.issued, sheets.revision)
}

// Adds the pages that would otherwise stay in the crew's scripts with the wrong speaker's cue.
fn with_changed_cues(previous: [Page], sheets: [Page], revision: Size) -> List<Page> {
  pages = swap_in(previous, sheets)
  changed_cues = CueChanges.between(previous, pages)
  pages
    .filter(page => page.revision == revision or changed_cues.has(page.label))
    .map(page => Page { ..page, revision })
}

// The last place from `start` up to `wanted` where a page may end, or else `start`.
fn allowed_break(words: [Piece], start: Size, wanted: Size) -> Size {
  var end = max(start, wanted)
  while end > start and strands_name(words[..end]) { end -= 1 }
  end
}

// Where the heading starts that a page from `start` to `end` would part from its scene, if any.
fn parted_heading(words: [Piece], start: Size, end: Size) -> Size? {
  if end == start or words[end - 1].kind is not :heading or words[end].opens_scene() { return none }
  start + (try words[start..end].find_last_where(word => word.opens_scene()))
}

fn Sheets.queue(edit self, lines: [Piece]) {
  for page in take paginate(lines, @max_height) { @waiting.push_back(page) }
}

// Puts new lines on an issued page. One that has none of its own takes the overflow from the page
// before, or else is left blank.
fn Sheets.refill(edit self, page: Page, page_before: Label, take own: List<Piece>) {
  if not own.is_empty() {
    // This page goes out anyway, so an overflow that fits on it needs no page of its own.
    if @waiting.last() is some(overflow) and height(overflow + own) <= @max_height {
      own = overflow + own
      _ = @waiting.pop_back()
    }

    @add_lettered_pages(page_before, page.label)
    @queue(own)
  }

  lines = @waiting.pop_front() else []
  if words_of_lines(lines) != words_of_lines(page.lines) {
    @issued.push(Page { label: page.label, revision: @revision, lines })
  }
}

// Issues all that's waiting on new pages between these two.
fn Sheets.add_lettered_pages(edit self, page_before: Label, page_after: Label?) {
  var label = copy page_before
  while @waiting.pop_front() is some(lines) {
    label = labels.between(label, page_after)
    @issued.push(Page { label, revision: @revision, lines })
  }
}
