// An issue is what goes out to the crew: some sheets, and the script that they make of the previous
// one. It can only be made here, by checking the sheets, so whatever proposes them needs no proof.
import ./cues { Cues }
import ./keeping_check { keeps_most_pages, repeats_page }
import ./labels { Label }
import ./legacy { OldReader }
import ./locked_script { LockedScript }
import ./notice_check { are_in_place, marks_cut_scenes }
import ./paged_file
import ./script { Page, Paragraph, Piece, paragraphs_of }
import ./swapping { is_replaced, is_swap }

pub type Issue {
  pub readonly previous: LockedScript,
  pub readonly draft: List<Paragraph>,
  pub readonly sheets: List<Page>,
  pub readonly script: LockedScript,
  pub readonly file: Text,  // `script`, in the paged format
}
  claim is_swap(@previous.pages, @sheets, @script.pages)
  claim has_rising_numbers(@script.pages)
  claim is_numbered(@sheets, @previous.pages)
  claim is_next_revision(@sheets, @previous.pages)
  claim has_text(paragraphs_of(@script.pages), @draft)
  claim marks_cut_scenes(paragraphs_of(@script.pages), paragraphs_of(@previous.pages), @draft)
  claim are_in_place(paragraphs_of(@script.pages), paragraphs_of(@previous.pages))
  claim every sheet in @sheets {
    not repeats_page(sheet, @previous.pages, Cues.of(@previous.pages), Cues.of(@script.pages))
  }
  claim keeps_most_pages(@previous.pages, @script.pages)
  claim every page in @script.pages { keeps_names_with_speeches(page.lines) }

  // No page stays in the crew's scripts with a cue that's no longer right.
  claim every page in @script.pages {
    is_replaced(page, @sheets)
      or Cues.of(@previous.pages).on(page.label) == Cues.of(@script.pages).on(page.label)
  }

pub table FailedCheck | message: Str {
  wrong_number        | "a page has the wrong number"
  wrong_revision      | "a sheet doesn't have the next revision's number"
  wrong_text          | "the assembled script doesn't have the draft's text"
  wrong_notices       | "the notices don't match the scenes that were cut"
  misplaced_notice    | "a notice doesn't stand where its scene did"
  needless_sheet      | "a sheet repeats the page that it replaces"
  unchanged_page      | "a page that hasn't changed would be reissued or renumbered"
  stranded_name       | "a speaker's name is parted from the speech"
  stale_cue           | "a page would stay with the wrong speaker's cue"
  missed_change       | "the stars miss a change"
  misread             | "the old reader doesn't read the assembled script as it was written"
}

pub fn Issue.checked(
  take previous: LockedScript,
  take draft: List<Paragraph>,
  take sheets: List<Page>,
) -> Issue {
  claim if succeeds {
    result.previous == old previous and result.draft == old draft
  }

  claim if succeeds { result.sheets == old sheets }
  claim if succeeds {
    any OldReader.read(file) returned stored {
      file == result.file.bytes and stored == result.script.stored
    }
  }

  script = previous.with_sheets(sheets)
  (old_pages, pages) = (previous.pages[..], script.pages[..])
  if not has_rising_numbers(pages) { fail FailedCheck.wrong_number }
  if not has_numbers(sheets, old_pages) { fail FailedCheck.wrong_number }
  if not has_next_revision(sheets, old_pages) { fail FailedCheck.wrong_revision }

  text = paragraphs_of(pages)
  issued_text = paragraphs_of(old_pages)
  if not has_text(text, draft) { fail FailedCheck.wrong_text }
  if not marks_cut_scenes(text, issued_text, draft) { fail FailedCheck.wrong_notices }
  if not are_in_place(text, issued_text) { fail FailedCheck.misplaced_notice }

  (old_cues, new_cues) = (Cues.of(old_pages), Cues.of(pages))
  if leaves_stale_cue(pages, sheets, old_cues, new_cues) { fail FailedCheck.stale_cue }
  if sheets.any(sheet => repeats_page(sheet, old_pages, old_cues, new_cues)) {
    fail FailedCheck.needless_sheet
  }

  if not keeps_most_pages(old_pages, pages) { fail FailedCheck.unchanged_page }
  if not pages.all(page => keeps_names_with_speeches(page.lines)) { fail FailedCheck.stranded_name }

  // The reader also refuses a page that's too long or too wide.
  file = paged_file.encode(script.stored)
  read_back = OldReader.read(file) catch _ { fail FailedCheck.misread }
  if read_back != script.stored { fail FailedCheck.misread }
  Issue { previous, draft, sheets, script, file }
}

fn has_rising_numbers(pages: [Page]) -> Bool {
  every at in 1..pages.size { pages[at - 1].label < pages[at].label }
}

// A first issue counts its pages from 1. After that, a sheet that replaces no page has a letter,
// and some text.
spec fn is_numbered(sheets: [Page], previous: [Page]) -> Bool {
  every at, sheet in sheets {
    if previous.is_empty() {
      sheet.label.number == at + 1 and sheet.label.letters.is_empty()
    } else {
      any page in previous { page.label == sheet.label }
        or (sheet.label.letters.size > 0 and sheet.lines.size > 0)
    }
  }
}

fn has_numbers(sheets: [Page], previous: [Page]) -> Bool {
  claim result == is_numbered(sheets, previous)

  if previous.is_empty() {
    return every at, sheet in sheets { sheet.label == Label { number: at + 1 } }
  }

  issued = Set<Label>.of(previous.map(page => page.label))
  sheets.all(sheet => {
    issued.has(sheet.label) or not (sheet.label.letters.is_empty() or sheet.lines.is_empty())
  })
}

// A first issue is revision 0, and each later one is one more than the last that issued a page.
spec fn is_next_revision(sheets: [Page], previous: [Page]) -> Bool {
  every sheet in sheets {
    if previous.is_empty() {
      sheet.revision == 0
    } else {
      every page in previous { page.revision < sheet.revision }
        and any page in previous { page.revision + 1 == sheet.revision }
    }
  }
}

fn has_next_revision(sheets: [Page], previous: [Page]) -> Bool {
  claim result == is_next_revision(sheets, previous)

  latest =
    previous.max_by(page => page.revision) else return sheets.all(sheet => sheet.revision == 0)
  sheets.all(sheet => sheet.revision - 1 == latest.revision)
}

// Notices are no part of a draft.
fn has_text(text: [Paragraph], draft: [Paragraph]) -> Bool {
  text.filter(paragraph => paragraph.kind is not :omitted) == draft
}

fn leaves_stale_cue(pages: [Page], sheets: [Page], old_cues: Cues, new_cues: Cues) -> Bool {
  replaced = Set<Label>.of(sheets.map(sheet => sheet.label))
  pages.any(page => {
    not replaced.has(page.label) and old_cues.on(page.label) != new_cues.on(page.label)
  })
}

// In a draft, only directions come between a name and its first spoken line.
fn keeps_names_with_speeches(lines: [Piece]) -> Bool {
  every at in 0..lines.size {
    lines[at].kind is not :speaker or lines[at..].any(line => line.kind is :speech)
  }
}
