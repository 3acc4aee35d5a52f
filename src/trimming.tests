import ./issue { Issue }
import ./locked_script { as_read }
import ./paged_file { StoredScript }
import ./paging { first_pages }
import ./pile { Pile }
import ./revising { sheets_for }
import ./samples { Night, Opening, apply, blocks_of }
import ./script { Paragraph }
import ./shoots { next_issue }

const unseen: List<Text> = [
  "",
  "",
  "\u{a0}",
  "\u{200b}",
  "\u{feff}",
  "\u{ad}",
  "\u{a0} \u{2060}",
  "\u{a0} ".repeat(12) + "\u{a0}",
]

// What a paragraph has in front of it and after it, and whether one with nothing else comes next.
type Padding { before: u8, after: u8, has_empty_line: Bool }
type Paddings = List<Padding> where 1 <= it.size <= 8

// A padded name and direction need this much room to share a page with their speech.
type PaddedHeight = Int where 12 <= it <= 20

// The old writer keeps what a draft ignores.
fn padded(text: [Paragraph], paddings: [Padding]) -> List<Paragraph> {
  var paragraphs = List<Paragraph>()
  for at, paragraph in text {
    padding = paddings[at % paddings.size]
    (before, after) = (unseen[padding.before % unseen.size], unseen[padding.after % unseen.size])
    paragraphs.push(Paragraph { ..paragraph, text: "{before}{paragraph.text}{after}" })
    if padding.has_empty_line and paragraph.kind is :speech | :action {
      paragraphs.push(Paragraph { kind: :action, text: "\u{a0}" })
    }
  }

  paragraphs
}

test "what can't be seen at the ends of an issued paragraph never sends out a page or a star" (
  opening: Opening,
  paddings: Paddings,
  edits: Night,
  max_height: PaddedHeight,
) {
  var blocks = blocks_of(opening)
  text = blocks.flat_map(block => block)
  pages = first_pages(padded(text, paddings), max_height)
  expect sheets_for(as_read(pages), text, max_height).is_empty()
  expect Issue.checked(as_read(pages), text, []).file == paged_file.encode(StoredScript { pages })

  // A word that's added to the first heading is the one change, wherever it pushes the rest.
  var longer = copy text
  longer[0].text.add(" SONRA")
  issued = next_issue(pages, longer, max_height)
  expect issued.sheets.size == 1 and Pile.of_issue(issued).stars.count_on(issued.sheets[0]) == 1

  // Whatever is put next to such a page, the draft isn't refused.
  for at, change in edits { apply(change, edit blocks, 100 + at) }
  edited = blocks.flat_map(block => block)
  _ = Pile.of_issue(next_issue(pages, edited, max_height))
}
