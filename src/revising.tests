import ./draft
import ./issue { Issue }
import ./locked_script { as_read }
import ./paged_file { StoredScript }
import ./paging { first_pages }
import ./pile { Pile }
import ./samples { Block }
import ./shoots { last_sheets, next_issue, three_pages }

test "the same draft issues nothing" { expect last_sheets([three_pages, three_pages]) == "" }

test "an edit reissues only its own page" {
  expect last_sheets([three_pages, "#1 a b #2 x d e f g"]) == "2[2,x,d]"
  expect last_sheets([three_pages, "#1 a b #2 d e f g"]) == "2[2,d]"
}

test "what doesn't fit goes on lettered pages" {
  expect last_sheets([three_pages, "#1 a b #2 w x y z c d e f g"]) == "2[2,w,x] 2A[y,z,c] 2B[d]"
}

test "text that's added between two pages reissues neither" {
  expect last_sheets([three_pages, "#1 a b x #2 c d e f g"]) == "1A[x]"
  expect last_sheets([three_pages, "#0 x {three_pages} y"]) == "0A[0,x] 3A[y]"
}

test "lettered pages are locked like any others" {
  second = "#1 a b #2 c d w x y z e f g"
  expect last_sheets([three_pages, second]) == "2A[w,x,y] 2B[z]"
  expect last_sheets([three_pages, second, "#1 a b #2 c d p w x y q z r e f g"])
    == "2aA[p] 2AA[q] 2C[r]"
}

test "text stays on its page when the pages around it change too" {
  expect last_sheets([three_pages, "#1 b #2 c x e g"]) == "1[1,b] 2[2,c,x] 3[e,g]"
  expect last_sheets([three_pages, "#1 p q #2 r s t u v"]) == "1[1,p,q] 2[2,r,s] 3[t,u,v]"
}

test "an overflow goes on the next page, if that has changed and has room" {
  expect last_sheets([three_pages, "#1 a b #2 x c d e g"]) == "2[2,x,c] 3[d,e,g]"
}

test "an overflow gets a lettered page if the next page's own text wouldn't fit with it" {
  expect last_sheets([three_pages, "#1 a b #2 x c d e y f g"]) == "2[2,x,c] 2A[d] 3[e,y,f] 3A[g]"
}

test "a heading isn't left at the foot of a page when the next one goes out too" {
  expect last_sheets(["#1 a b c d", "#1 x #2 y d"]) == "1[1,x] 2[2,y,d]"
}

test "a name shares a page with what is now the start of its speech" {
  speech = "#1 @A s t u v"  // 1[1,A,s,t] 2[u,v]
  expect last_sheets([speech, "#1 @A u v"]) == "1[1,A,u] 2[v]"
  expect last_sheets([speech, "#1 @A (x) (y) s t u v"]) == "1[1] 1A[A,(x),(y),s,t]"
}

test "a direction with parentheses inside it doesn't count as the start of the speech" {
  speech = "#1 @A (x(y)) s t u"  // 1[1,A,(x(y)),s] 2[t,u]
  expect last_sheets([speech, "#1 @A (x(y)) t u"]) == "1[1,A,(x(y)),t] 2[u]"
}

test "a name that the issued script strands is mended" {
  text = draft.parse("#1\n@A\ns")
  lines = first_pages(text)[0].lines
  stranded = [
    Page { label: Label { number: 1 }, revision: 0, lines: lines[..2] },
    Page { label: Label { number: 2 }, revision: 0, lines: lines[2..] },
  ]

  expect sheets_for(as_read(stranded), text).map(page => page.lines.size) == [1, 2]
}

// The generated tests below work on the text alone, and know nothing of how pages are matched.

// The text of some lines, with a newline and the kind's code in front of each paragraph.
fn flat(lines: [Piece]) -> Text {
  lines
      .map(line => if line.continues { line.text } else { " \n{line.kind.code}{line.text}" })
      .join("")
    + " "
}

type Edit =
  | add(place: u8, Block)
  | cut(place: u8, count: u8)
  | rewrite(place: u8, Block)
  | add_first_word(place: u8)
  | add_last_word(place: u8)
  | move(from: u8, to: u8)

// The first block, which is a heading, is left alone. `id` hasn't been used before.
fn apply(change: Edit, edit blocks: List<List<Paragraph>>, id: Int) {
  if change is :add(place, block) {
    return blocks.insert(1 + place % blocks.size, block.paragraphs(id))
  }

  count = blocks.size - 1
  if count == 0 { return }

  match change {
    :add(_, _) => {}
    :cut(place, more) =>
      blocks.remove_range(1 + place % count, min(2 + place % count + more % 4, blocks.size))
    :rewrite(place, block) => blocks[1 + place % count] = block.paragraphs(id)
    :add_first_word(place) => {
      edit paragraph = blocks[1 + place % count].last() else return
      if paragraph.kind is not :heading { paragraph.text = "yeni{id} {paragraph.text}" }
    }
    :add_last_word(place) => {
      edit paragraph = blocks[1 + place % count].last() else return
      paragraph.text.add(" yeni{id}")
    }
    :move(from, to) => {
      block = blocks.remove(1 + from % count)
      blocks.insert(1 + to % count, block)
    }
  }
}

// The new pages between the nearest ones on either side of `previous[index]` that kept their text.
fn between_kept(previous: [Page], index: Size, pages: [Page]) -> List<Page> {
  before = previous[..index].last_where(page => not page.lines.is_empty() and pages.has(page))
  after = previous[index..].first_where(page => not page.lines.is_empty() and pages.has(page))
  pages.filter(page => {
    not (before is some(low) and page.label <= low.label)
      and not (after is some(high) and page.label >= high.label)
  })
}

// The samples repeat their directions, so a page with nothing else can't be told from another.
fn is_recognizable(page: Page) -> Bool { page.lines.any(line => line.kind is not :direction) }

// Where the new pages have the text of each earlier one, leaving out those that have changed.
fn unchanged_positions(previous: [Page], pages: [Page]) -> List<Size> {
  text = flat(pages.flat_map(page => page.lines))
  previous.filter(is_recognizable).filter_map(page => text.find_bytes(flat(page.lines)))
}

// The most of these that can be picked in rising order.
fn most_in_order(positions: [Size]) -> Int {
  var best = List.filled(positions.size, 1)
  for last in 0..positions.size {
    for before in 0..last {
      if positions[before] < positions[last] { best[last] = max(best[last], best[before] + 1) }
    }
  }

  best.max() else 0
}

fn kept_count(previous: [Page], pages: [Page]) -> Int {
  previous.count(page => not page.lines.is_empty() and pages.has(page))
}

// Whether a sheet ends with a heading whose scene starts on another of these sheets, although it
// would be at least half full without the heading.
fn strands_heading(issued: Issue, max_height: Size) -> Bool {
  filled = issued.script.pages.filter(page => not page.lines.is_empty())
  any at in 1..filled.size {
    lines = filled[at - 1].lines
    above = (lines.find_last_where(line => line.kind is not :heading) else -1) + 1
    issued.sheets.has(filled[at - 1])
      and issued.sheets.has(filled[at])
      and above < lines.size
      and 2 * height(lines[..above]) >= max_height
      and filled[at].lines[0].kind is not :heading | :omitted
  }
}

type Height = Int where 5 <= it <= 20
type Opening = List<Block> where it.size <= 20
type Night = List<Edit> where it.size <= 6

test "night after night, every issue passes its check, and no untouched page goes out" (
  opening: Opening,
  nights: [Night; 4],
  max_height: Height,
) {
  var blocks = [Block.heading.paragraphs(1)]
    + List.filled_by(opening.size, at => opening[at].paragraphs(at + 2))
  var pages = first_pages(blocks.flat_map(block => block), max_height), id = blocks.size
  for edits in nights {
    for change in edits {
      id += 1
      apply(change, edit blocks, id)
    }

    text = blocks.flat_map(block => block)
    issued = next_issue(pages, text, max_height)
    expect issued.script.pages.all(page => height(page.lines) <= max_height)
    expect sheets_for(as_read(issued.script.pages), text, max_height).is_empty()
    expect not strands_heading(issued, max_height)

    // Two pages that have swapped places can't both stay, but as many as can, do.
    positions = unchanged_positions(pages, issued.script.pages)
    expect kept_count(pages, issued.script.pages) >= most_in_order(positions)

    // If none have swapped, all stay. The positions can't show a swap with a page of directions.
    may_have_moved = edits.any(change => change is :move(_, _))
      or pages.any(page => page.lines.any(line => line.kind is :omitted))
    has_hidden_page = pages.any(page => not (page.lines.is_empty() or is_recognizable(page)))
    is_in_order = not may_have_moved or (positions.is_sorted() and not has_hidden_page)

    for index, page in pages {
      if not is_recognizable(page) or issued.script.pages.has(page) { continue }
      others = if is_in_order {
        issued.script.pages
      } else {
        between_kept(pages, index, issued.script.pages)
      }

      expect not flat(others.flat_map(other => other.lines)).contains(flat(page.lines))
    }

    pages = issued.script.pages
  }
}

test "when every page is rewritten, each heading still goes with its scene" (
  before: Opening,
  after: Opening,
  max_height: Height,
) {
  pages = first_pages(samples.script_of(before), max_height)
  var text = Block.heading.paragraphs(1)
  for at, block in after { text.append(block.paragraphs(100 + at)) }
  issued = next_issue(pages, text, max_height)
  expect not strands_heading(issued, max_height)
}

type Blocks = List<Block> where 1 <= it.size <= 6
type Scenes = List<Blocks> where 2 <= it.size <= 7

// The scenes are numbered from 1, and have no other headings inside them.
fn numbered(scenes: [Blocks]) -> List<List<Paragraph>> {
  List.filled_by(scenes.size, index => {
    var paragraphs = Block.heading.paragraphs(index + 1)
    for at, block in scenes[index] {
      if block is not :heading { paragraphs.append(block.paragraphs(100 * (index + 1) + at)) }
    }

    paragraphs
  })
}

test "when scenes change places, no more pages go out than the new order needs" (
  drawn: Scenes,
  moves: [(u8, u8); 3],
  max_height: Height,
) {
  var scenes = numbered(drawn)
  var pages = first_pages(scenes.flat_map(scene => scene), max_height)
  for (from, to) in moves {
    scene = scenes.remove(from % drawn.size)
    scenes.insert(to % drawn.size, scene)
    next = next_issue(pages, scenes.flatten(), max_height).script.pages
    expect kept_count(pages, next) >= most_in_order(unchanged_positions(pages, next))
    pages = next
  }
}

// The samples' words have a period in them. This puts their scene's number there, so that those of
// a flashback can be told from the ones that it repeats.
fn told_apart(pages: [Page]) -> List<Page> {
  var marked = copy pages, scene = ""
  for edit page in marked {
    for edit line in page.lines {
      if line.kind is :heading { scene = line.text.cut(' ').0 }
      line.text = line.text.replace(".", ".{scene}.")
    }
  }

  marked
}

test "when scenes that flashbacks repeat change places, no more pages go out than have to" (
  drawn: Scenes,
  moves: [(u8, u8); 3],
  max_height: Height,
) {
  // Every other scene is a monologue, so the most paragraphs needn't be the most pages.
  var scenes = numbered(drawn)
  for index in 0..drawn.size by 2 {
    monologue = List.filled_by(60 * drawn[index].size, at => "uzun{index}.{at}").join(" ")
    scenes[index] = scenes[index][..1] + draft.parse("#1\n@A\n{monologue}")[1..]
  }

  for index in 0..drawn.size {
    scenes.push(Block.heading.paragraphs(drawn.size + index + 1) + scenes[index][1..])
  }

  var pages = first_pages(scenes.flat_map(scene => scene), max_height)
  for (from, to) in moves {
    scene = scenes.remove(from % scenes.size)
    scenes.insert(to % (scenes.size + 1), scene)
    next = next_issue(pages, scenes.flatten(), max_height).script.pages
    positions = unchanged_positions(told_apart(pages), told_apart(next))
    expect kept_count(pages, next) >= most_in_order(positions)
    pages = next
  }
}

fn without_notices(pages: [Page]) -> List<Page> {
  pages.map(page => Page { ..page, lines: page.lines.filter(line => line.kind is not :omitted) })
}

// The count that's expected comes from the draft alone, wherever the notices were put.
test "a notice doesn't cost a page when scenes change places" (
  drawn: Scenes,
  nights: [(Bool, u8, u8); 5],
  max_height: Height,
) {
  var scenes = numbered(drawn + drawn)
  var pages = first_pages(scenes.flat_map(scene => scene), max_height)
  for (is_cut, from, to) in nights {
    scene = scenes.remove(from % scenes.size)
    if not is_cut or scenes.size < 2 { scenes.insert(to % (scenes.size + 1), scene) }
    next = next_issue(pages, scenes.flatten(), max_height).script.pages

    positions = unchanged_positions(without_notices(pages), without_notices(next))
    notice_pages = pages.count(page => {
      not page.lines.is_empty() and page.lines.all(line => line.kind is :omitted)
    })

    expect kept_count(pages, next) >= most_in_order(positions) + notice_pages
    pages = next
  }
}

table Reply | text: Str {
  yes       | "@A\nevet\n\n"
  no        | "@B\nyok\n\n"
  silence   | "sessizlik\n\n"
}

type Replies = List<Reply> where 1 <= it.size <= 30

fn scene_of(replies: [Reply]) -> List<Paragraph> {
  draft.parse("#1\n" + replies.map(reply => reply.text).join(""))
}

fn replaced_count(pages: [Page], replies: [Reply]) -> Int {
  sheets = next_issue(pages, scene_of(replies), 8).sheets
  sheets.count(sheet => pages.any(page => page.label == sheet.label))
}

test "however the speeches repeat, an edit to one replaces one page at most" (
  replies: Replies,
  place: u8,
  replacement: Replies?,
) {
  at = place % replies.size
  edited = replies[..at] + (replacement else []) + replies[at + 1..]
  expect replaced_count(first_pages(scene_of(replies), 8), edited) <= 1
}

test "however the speeches repeat, adding some between two pages replaces neither" (
  replies: Replies,
  place: u8,
  added: Replies,
) {
  pages = first_pages(scene_of(replies), 8)
  before = pages[..1 + place % pages.size].flat_map(page => page.lines)
  at = before.count(line => line.kind is :speech | :action)
  expect replaced_count(pages, replies[..at] + added + replies[at..]) == 0
}

type Exchange = List<Reply> where it.size <= 8
type Exchanges = List<Exchange> where 2 <= it.size <= 6

type SceneEdit = cut_or_restore(scene: u8) | move(from: u8, to: u8) | rewrite(scene: u8, Exchange)
type SceneEdits = List<SceneEdit> where it.size <= 3

data StockScene { number: Size, replies: List<Reply>, is_cut: Bool = false }

// The last scene is always there, since a draft needs one.
fn stock_draft(scenes: [StockScene]) -> List<Paragraph> {
  written = scenes
    .filter(scene => not scene.is_cut)
    .map(scene => "#{scene.number}\n" + scene.replies.map(reply => reply.text).join(""))
  draft.parse(written.join("") + "#99")
}

// The check and the search could disagree about a page whose words come many times.
test "however the speeches repeat and the scenes move, a good draft isn't refused" (
  opening: Exchanges,
  nights: [SceneEdits; 5],
  max_height: Height,
) {
  var scenes =
    List.filled_by(opening.size, at => StockScene { number: at + 1, replies: opening[at] })
  var pages = first_pages(stock_draft(scenes), max_height)
  for edits in nights {
    for change in edits {
      match change {
        :cut_or_restore(at) =>
          scenes[at % opening.size].is_cut = not scenes[at % opening.size].is_cut
        :rewrite(at, replies) => scenes[at % opening.size].replies = replies
        :move(from, to) => {
          scene = scenes.remove(from % opening.size)
          scenes.insert(to % opening.size, scene)
        }
      }
    }

    text = stock_draft(scenes)
    pages = next_issue(pages, text, max_height).script.pages
    expect sheets_for(as_read(pages), text, max_height).is_empty()
  }
}

const unseen: List<Text> = [
  "",
  "",
  "\u{a0}",
  "\u{200b}",
  "\u{feff}",
  "\u{ad}",
  "\u{a0} \u{2060}",
  "\u{a0} ".repeat(12) + "\u{a0}",
]

// What a paragraph has in front of it and after it, and whether one with nothing else comes next.
type Padding { before: u8, after: u8, has_empty_line: Bool }
type Paddings = List<Padding> where 1 <= it.size <= 8

// A padded name and direction need this much room to share a page with their speech.
type PaddedHeight = Int where 12 <= it <= 20

// The old writer keeps what a draft ignores.
fn padded(text: [Paragraph], paddings: [Padding]) -> List<Paragraph> {
  var paragraphs = List<Paragraph>()
  for at, paragraph in text {
    padding = paddings[at % paddings.size]
    (before, after) = (unseen[padding.before % unseen.size], unseen[padding.after % unseen.size])
    paragraphs.push(Paragraph { ..paragraph, text: "{before}{paragraph.text}{after}" })
    if padding.has_empty_line and paragraph.kind is :speech | :action {
      paragraphs.push(Paragraph { kind: :action, text: "\u{a0}" })
    }
  }

  paragraphs
}

test "what can't be seen at the ends of an issued paragraph never sends out a page or a star" (
  opening: Opening,
  paddings: Paddings,
  edits: Night,
  max_height: PaddedHeight,
) {
  var blocks = [Block.heading.paragraphs(1)]
    + List.filled_by(opening.size, at => opening[at].paragraphs(at + 2))
  text = blocks.flat_map(block => block)
  pages = first_pages(padded(text, paddings), max_height)
  expect sheets_for(as_read(pages), text, max_height).is_empty()
  expect Issue.checked(as_read(pages), text, []).file == paged_file.encode(StoredScript { pages })

  // A word that's added to the first heading is the one change, wherever it pushes the rest.
  var longer = copy text
  longer[0].text.add(" SONRA")
  issued = next_issue(pages, longer, max_height)
  expect issued.sheets.size == 1 and Pile.of_issue(issued).stars.count_on(issued.sheets[0]) == 1

  // Whatever is put next to such a page, the draft isn't refused.
  for at, change in edits { apply(change, edit blocks, 100 + at) }
  edited = blocks.flat_map(block => block)
  _ = Pile.of_issue(next_issue(pages, edited, max_height))
}
