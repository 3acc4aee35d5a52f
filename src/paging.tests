import ./draft
import ./legacy { OldWriter }
import ./paged_file { StoredScript }
import ./samples { Block, script_of }

// Each page is shown as the codes of its lines.
fn shape(text: Str, max_height: Size) -> Text {
  pages = first_pages(draft.parse(text), max_height)
  pages.map(page => page.lines.map(line => line.kind.code).join("")).join(" ")
}

test "empty lines count, except at the top of a page" {
  expect shape("#1\na\nb\nc\nd\ne\nf", 5) == "HAA AAA A"
}

test "a name goes to the next page with its speech" {
  expect shape("#1\n@A\n(es)\nx", 4) == "H NDS"
  expect shape("#1\na\n@A\nx", 5) == "HA NS"
}

test "a heading goes to the next page with its scene" { expect shape("#1\na\n#2\nb", 5) == "HA HA" }

test "a speech is kept whole, unless that would leave a page more than half empty" {
  expect shape("#1\na\nb\n@A\nx\nx\nx", 9) == "HAA NSSS"
  expect shape("#1\na\n@A\nx\nx\nx\nx\nx", 9) == "HANSSSS S"
}

test "a name whose directions fill a page is refused" {
  expect shape("#1\n@A\n(a)\n(b)\nx", 4) == "H NDDS"
  expect shape("#1\n@A\n(a)\n(b)\n(c)\nx", 4) fails NoRoomForSpeech { first_line: "A" }
}

fn locked_file(text: [Paragraph]) -> Text {
  paged_file.encode(StoredScript { pages: first_pages(text) })
}

test "a first issue has the same bytes as the old writer's" (blocks: List<Block>) {
  paragraphs = script_of(blocks + blocks + blocks)
  expect locked_file(paragraphs).bytes == OldWriter.write(paragraphs)
}

test "the old writer agrees on long words, long speeches and runs of spaces" {
  speech = "{"ğ".repeat(each(34, 35, 36, 71))}   a b ".repeat(70)
  paragraphs = draft.parse("#1 {speech}\n@{"Ü".repeat(40)}\n{speech}\n\n{speech}")
  expect locked_file(paragraphs).bytes == OldWriter.write(paragraphs)
}
