// Rewrites scripts that have only three different blocks, so that a page's words come many times.
import ./draft
import ./locked_script { as_read }
import ./paging { first_pages }
import ./revising { sheets_for }
import ./samples { Height }
import ./script { Page, Paragraph }
import ./shoots { next_issue }

table Reply | text: Str {
  yes       | "@A\nevet\n\n"
  no        | "@B\nyok\n\n"
  silence   | "sessizlik\n\n"
}

type Replies = List<Reply> where 1 <= it.size <= 30

fn scene_of(replies: [Reply]) -> List<Paragraph> {
  draft.parse("#1\n" + replies.map(reply => reply.text).join(""))
}

fn replaced_count(pages: [Page], replies: [Reply]) -> Int {
  sheets = next_issue(pages, scene_of(replies), 8).sheets
  sheets.count(sheet => pages.any(page => page.label == sheet.label))
}

test "however the speeches repeat, an edit to one replaces one page at most" (
  replies: Replies,
  place: u8,
  replacement: Replies?,
) {
  at = place % replies.size
  edited = replies[..at] + (replacement else []) + replies[at + 1..]
  expect replaced_count(first_pages(scene_of(replies), 8), edited) <= 1
}

test "however the speeches repeat, adding some between two pages replaces neither" (
  replies: Replies,
  place: u8,
  added: Replies,
) {
  pages = first_pages(scene_of(replies), 8)
  before = pages[..1 + place % pages.size].flat_map(page => page.lines)
  at = before.count(line => line.kind is :speech | :action)
  expect replaced_count(pages, replies[..at] + added + replies[at..]) == 0
}

type Exchange = List<Reply> where it.size <= 8
type Exchanges = List<Exchange> where 2 <= it.size <= 6

type SceneEdit = cut_or_restore(scene: u8) | move(from: u8, to: u8) | rewrite(scene: u8, Exchange)
type SceneEdits = List<SceneEdit> where it.size <= 3

data StockScene { number: Size, replies: List<Reply>, is_cut: Bool = false }

// The last scene is always there, since a draft needs one.
fn stock_draft(scenes: [StockScene]) -> List<Paragraph> {
  written = scenes
    .filter(scene => not scene.is_cut)
    .map(scene => "#{scene.number}\n" + scene.replies.map(reply => reply.text).join(""))
  draft.parse(written.join("") + "#99")
}

// The check and the search could disagree about a page whose words come many times.
test "however the speeches repeat and the scenes move, a good draft isn't refused" (
  opening: Exchanges,
  nights: [SceneEdits; 5],
  max_height: Height,
) {
  var scenes =
    List.filled_by(opening.size, at => StockScene { number: at + 1, replies: opening[at] })
  var pages = first_pages(stock_draft(scenes), max_height)
  for edits in nights {
    for change in edits {
      match change {
        :cut_or_restore(at) =>
          scenes[at % opening.size].is_cut = not scenes[at % opening.size].is_cut
        :rewrite(at, replies) => scenes[at % opening.size].replies = replies
        :move(from, to) => {
          scene = scenes.remove(from % opening.size)
          scenes.insert(to % opening.size, scene)
        }
      }
    }

    text = stock_draft(scenes)
    pages = next_issue(pages, text, max_height).script.pages
    expect sheets_for(as_read(pages), text, max_height).is_empty()
  }
}
