// Swaps sheets into a script.
import ./labels { Label }
import ./script { Page }

// What the crew does: each sheet replaces the page that has its number, or else goes in at the
// place that its number gives. Every other page stays as it is.
pub spec fn is_swap(previous: [Page], sheets: [Page], pages: [Page]) -> Bool {
  every sheet in sheets { pages.has(sheet) }
    and every page in previous { is_replaced(page, sheets) or pages.has(page) }
    and every page in pages {
      sheets.has(page) or (previous.has(page) and not is_replaced(page, sheets))
    }
    and every at in 1..pages.size { pages[at - 1].label <= pages[at].label }
}

pub spec fn is_replaced(page: Page, sheets: [Page]) -> Bool {
  any sheet in sheets { sheet.label == page.label }
}

pub fn swap_in(previous: [Page], sheets: [Page]) -> List<Page> {
  claim is_swap(previous, sheets, result)

  replaced = Set<Label>.of(sheets.map(sheet => sheet.label))
  (previous.filter(page => not replaced.has(page.label)) + sheets).sorted_by(page => page.label)
}
