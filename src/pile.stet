// A pile is the starred sheets that make a script which the crew holds into a later one. It can
// only be made here, by checking the stars, so what proposes them needs no proof.
import ./cues { CueChanges, Cues }
import ./issue { FailedCheck, Issue }
import ./labels { Label }
import ./locked_script { LockedScript }
import ./script { Page, Piece, next_revision }
import ./stars { Line, Stars }
import ./swapping { is_swap, swap_in }
import ./wrapping { words_of_lines }

pub type Pile {
  pub readonly held: [Page],
  pub readonly pages: [Page],
  pub readonly sheets: List<Page>,
  pub readonly stars: Stars,
}
  claim @sheets == owed_sheets(@held, @pages)
  claim is_swap(@held, @sheets, @pages)

  // No page stays in the held script with a cue that the later one doesn't give it.
  claim every page in @pages {
    @sheets.has(page) or Cues.of(@held).on(page.label) == Cues.of(@pages).on(page.label)
  }

  claim if @held.is_empty() {
    @stars == Stars {}
  } else {
    identical(@stars, stars.find(@held, @pages))
  }
  claim if not @held.is_empty() {
    are_on_sheets(@stars, @sheets, Cues.of(@pages)) and misses_no_change(@stars, @held, @pages)
  }

// A first issue has no stars, since there's nothing to compare it with.
pub fn Pile.of_issue(issued: Issue) -> Pile {
  claim if succeeds {
    result.held == issued.previous.pages and result.pages == issued.script.pages
  }

  claim if succeeds {
    every page: Page { result.sheets.has(page) == issued.sheets.has(page) }
  }

  starred(
    issued.previous.pages,
    issued.script.pages,
    owed_sheets(issued.previous.pages, issued.script.pages),
  )
}

// The sheets that were issued since `held` wouldn't make it into the current script.
pub data NotAnEarlierIssue {}

pub fn Pile.of_missed_nights(held: LockedScript, current: LockedScript) -> Pile {
  claim if succeeds { result.held == held.pages and result.pages == current.pages }

  // This leaves out the pages that are only owed for their cues, or one could undo a later
  // revision.
  first_missed = next_revision(held.pages)
  reissued = current.pages.filter(page => page.revision >= first_missed)
  if swap_in(held.pages, reissued) != current.pages { fail NotAnEarlierIssue {} }
  starred(held.pages, current.pages, owed_sheets(held.pages, current.pages))
}

// A pile depends only on its two scripts, so a catch-up for one night is that night's pile.
pub proof fn scripts_decide_the_pile(first: Pile, second: Pile) {
  require first.held == second.held, first.pages == second.pages
  claim first.sheets == second.sheets and first.stars == second.stars
}

fn starred(held: [Page], pages: [Page], take sheets: List<Page>) -> Pile {
  proved require sheets == owed_sheets(held, pages), is_swap(held, sheets, pages)
  claim if succeeds { result.held == held and result.pages == pages }

  if held.is_empty() { return Pile { held, pages, sheets, stars: Stars {} } }
  found = stars.find(held, pages)
  if not (are_on_sheets(found, sheets, Cues.of(pages)) and misses_no_change(found, held, pages)) {
    fail FailedCheck.missed_change
  }

  Pile { held, pages, sheets, stars: found }
}

// The pages whose revision is later than any in the held script, and those that have another cue in
// it.
fn owed_sheets(held: [Page], pages: [Page]) -> List<Page> {
  claim every page: Page {
    result.has(page)
      == (pages.has(page)
        and (is_issued_since(page, held)
          or Cues.of(held).on(page.label) != Cues.of(pages).on(page.label)))
  }

  (first_missed, changed_cues) = (next_revision(held), CueChanges.between(held, pages))
  pages.filter(page => page.revision >= first_missed or changed_cues.has(page.label))
}

spec fn is_issued_since(page: Page, held: [Page]) -> Bool {
  every old_page in held { old_page.revision < page.revision }
}

// A star anywhere else wouldn't be printed.
fn are_on_sheets(found: Stars, sheets: [Page], cues: Cues) -> Bool {
  line_counts = Map<Label, Size>.of(sheets, sheet => (sheet.label, sheet.line_count()))
  found.held_words.all(
    (line, _) => line_counts.get(line.page) is some(count) and line.index < count
  ) and found.on_cues.all(page => line_counts.has(page) and cues.on(page) is not none)
}

// Changing only the starred lines gives back the held script, word for word. So each stretch
// between them was in it, in the same order, and nothing is gone from its start or its end without
// a star.
fn misses_no_change(found: Stars, held: [Page], pages: [Page]) -> Bool {
  var restored = List<Piece>()
  for page in pages {
    for index in 0..page.line_count() {
      if found.held_words.get(Line { page: copy page.label, index }) is some(words) {
        restored.extend(words)
      } else if index < page.lines.size {
        restored.append(words_of_lines(page.lines[index..index + 1]))
      }
    }
  }

  restored == held.flat_map(page => words_of_lines(page.lines))
}
