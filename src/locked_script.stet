// A script that has been issued. It can only be made here, so whatever takes one gets trimmed
// pages.
import ./paged_file { StoredScript }
import ./script { Page }
import ./swapping { is_swap, swap_in }
import ./trimming { trimmed_pages }

pub type LockedScript {
  pub readonly pages: List<Page>,     // what's compared and checked
  pub readonly stored: StoredScript,  // the same, with any ends that were trimmed from them
}
  claim @stored.pages == @pages or trimmed_pages(@stored.pages) == @pages

pub fn LockedScript.of(take stored: StoredScript) -> LockedScript {
  claim result.stored == old stored and result.pages == trimmed_pages(result.stored.pages)

  LockedScript { pages: trimmed_pages(stored.pages), stored }
}

// What there is before a first issue.
pub fn LockedScript.empty() -> LockedScript {
  claim result.pages.is_empty()

  LockedScript { pages: [], stored: StoredScript { pages: [] } }
}

// A page that stays is stored as it was. But if that would put what was trimmed inside a paragraph,
// or outside any, the whole script is stored trimmed.
pub fn LockedScript.with_sheets(self, sheets: [Page]) -> LockedScript {
  claim is_swap(@pages, sheets, result.pages)

  pages = swap_in(@pages, sheets)
  var stored = StoredScript { pages: swap_in(@stored.pages, sheets) }
  if not stands_for(stored, pages) { stored.pages = pages }
  LockedScript { pages, stored }
}

fn stands_for(stored: StoredScript, pages: [Page]) -> Bool {
  stored.pages == pages or (not has_loose_line(stored) and trimmed_pages(stored.pages) == pages)
}

// Whether a line continues a paragraph that's no longer there.
fn has_loose_line(stored: StoredScript) -> Bool {
  lines = stored.pages.flat_map(page => page.lines)
  any at, line in lines { line.continues and lines.get(at - 1)?.kind != line.kind }
}
