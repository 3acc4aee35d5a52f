// Writes the private paged format, which legacy/paged_script.py describes.
import crc
import ./script { Page }

// A script as its file has it. The old writer kept what can't be seen at the ends of a paragraph,
// so these pages aren't fit to compare until they've been made a LockedScript.
pub data StoredScript { pages: List<Page> }

pub fn encode(stored: StoredScript) -> Text {
  var file = "%LSP1\n"
  for page in stored.pages {
    file.add("={page.label} {page.revision}\n")
    for line in page.lines {
      mark = if line.continues { "+" } else { "|" }
      file.add("{line.kind.code}{mark}{line.text}\n")
    }
  }

  checksum = crc.crc32(0, file)
  file.add("%END {checksum.hex(8)}\n")
  file
}
