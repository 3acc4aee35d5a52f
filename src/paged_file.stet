// Writes the private paged format, which legacy/paged_script.py describes.
import crc
import ./script { Page }

pub fn encode(pages: [Page]) -> Text {
  var file = "%LSP1\n"
  for page in pages {
    file.add("={page.label} {page.revision}\n")
    for line in page.lines {
      mark = if line.continues { "+" } else { "|" }
      file.add("{line.kind.code}{mark}{line.text}\n")
    }
  }

  checksum = crc.crc32(0, file)
  file.add("%END {checksum.hex(8)}\n")
  file
}
