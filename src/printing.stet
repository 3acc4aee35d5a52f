// Pages as plain text for a printer, with a form feed after each.
import ./script { Page }

const page_width = 60

pub fn printed(pages: [Page]) -> Text { pages.map(page => printed_page(page)).join("") }

fn printed_page(page: Page) -> Text {
  stamp = if page.revision == 0 { "" } else { "Revision {page.revision} " }
  number = "{page.label}."
  var text = "{stamp}{number.pad_start(page_width - stamp.size)}\n\n"
  if page.lines.is_empty() { text.add("(PAGE {page.label} OMITTED)\n") }

  for at, line in page.lines {
    if at > 0 and line.opens_block() { text.add("\n") }
    text.add("{" ".repeat(line.kind.indent)}{line.printed()}\n")
  }

  text + "\x0c"
}
