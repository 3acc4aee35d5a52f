// Writes the scripts that the command is given, and reads the files that it saves.
import crc
import server/scenarios { read_file, run_command, write_file }

// A script in the paged format, given the records between its first and last lines.
pub fn paged(records: Str) -> Text {
  body = "%LSP1\n{records}\n"
  "{body}%END {crc.crc32(0, body).hex(8)}\n"
}

pub fn starred_lines(path: Str) -> List<Text> {
  text = read_file(path) else panic("the file was saved")
  text.lines().filter_map(line => copy (try line.strip_suffix("*")).trim())
}

// Returns the summary, followed by the starred lines.
pub fn starred_revision(records: Str, text: Str) -> List<Text> {
  write_file("white.lsp", paged(records))
  write_file("second", text)
  outcome = run_command("revise white.lsp second --out blue")
  expect outcome.exit_code == 0
  expect starred_lines("blue/script.txt").is_empty() and starred_lines("blue/script.lsp").is_empty()
  outcome.stdout.lines().map(line => copy line) + starred_lines("blue/sheets.txt")
}

// A printed page's number, and the lines under it without their indents.
data Paper { number: Text, lines: List<Text> }

fn papers(path: Str) -> List<Paper> {
  text = read_file(path) else panic("the file was saved")
  text.split('\x0c').filter_map(page => {
    lines = page.lines().map(line => copy line.trim())
    Paper { number: try (try lines.first()).words().last(), lines: copy lines[1..] }
  })
}

// Each page's number, followed by the words of the line under it.
pub fn tops(path: Str) -> List<Text> {
  papers(path).map(paper => "{paper.number} {paper.lines[0]}".words().list().join(" "))
}

// Each page's number, and its lines that aren't empty, without their stars.
pub fn contents(path: Str) -> List<Text> {
  papers(path).map(paper => {
    lines =
      paper.lines.filter(line => not line.is_empty()).map(line => copy line.trim_suffix("*").trim())
    "{paper.number} {lines.join(" | ")}"
  })
}
