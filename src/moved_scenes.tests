// Moves whole scenes night after night, and counts the pages that stay against page_model's count.
import ./draft
import ./page_model { kept_count, most_in_order, unchanged_positions }
import ./paging { first_pages }
import ./samples { Block, Height }
import ./script { Page, Paragraph }
import ./shoots { next_issue }

type Blocks = List<Block> where 1 <= it.size <= 6
type Scenes = List<Blocks> where 2 <= it.size <= 7

// The scenes are numbered from 1, and have no other headings inside them.
fn numbered(scenes: [Blocks]) -> List<List<Paragraph>> {
  List.filled_by(scenes.size, index => {
    var paragraphs = Block.heading.paragraphs(index + 1)
    for at, block in scenes[index] {
      if block is not :heading { paragraphs.append(block.paragraphs(100 * (index + 1) + at)) }
    }

    paragraphs
  })
}

test "when scenes change places, no more pages go out than the new order needs" (
  drawn: Scenes,
  moves: [(u8, u8); 3],
  max_height: Height,
) {
  var scenes = numbered(drawn)
  var pages = first_pages(scenes.flat_map(scene => scene), max_height)
  for (from, to) in moves {
    scene = scenes.remove(from % drawn.size)
    scenes.insert(to % drawn.size, scene)
    next = next_issue(pages, scenes.flatten(), max_height).script.pages
    expect kept_count(pages, next) >= most_in_order(unchanged_positions(pages, next))
    pages = next
  }
}

// The samples' words have a period in them. This puts their scene's number there, so that those of
// a flashback can be told from the ones that it repeats.
fn told_apart(pages: [Page]) -> List<Page> {
  var marked = copy pages, scene = ""
  for edit page in marked {
    for edit line in page.lines {
      if line.kind is :heading { scene = line.text.cut(' ').0 }
      line.text = line.text.replace(".", ".{scene}.")
    }
  }

  marked
}

test "when scenes that flashbacks repeat change places, no more pages go out than have to" (
  drawn: Scenes,
  moves: [(u8, u8); 3],
  max_height: Height,
) {
  // Every other scene is a monologue, so the most paragraphs needn't be the most pages.
  var scenes = numbered(drawn)
  for index in 0..drawn.size by 2 {
    monologue = List.filled_by(60 * drawn[index].size, at => "uzun{index}.{at}").join(" ")
    scenes[index] = scenes[index][..1] + draft.parse("#1\n@A\n{monologue}")[1..]
  }

  for index in 0..drawn.size {
    scenes.push(Block.heading.paragraphs(drawn.size + index + 1) + scenes[index][1..])
  }

  var pages = first_pages(scenes.flat_map(scene => scene), max_height)
  for (from, to) in moves {
    scene = scenes.remove(from % scenes.size)
    scenes.insert(to % (scenes.size + 1), scene)
    next = next_issue(pages, scenes.flatten(), max_height).script.pages
    positions = unchanged_positions(told_apart(pages), told_apart(next))
    expect kept_count(pages, next) >= most_in_order(positions)
    pages = next
  }
}

fn without_notices(pages: [Page]) -> List<Page> {
  pages.map(page => Page { ..page, lines: page.lines.filter(line => line.kind is not :omitted) })
}

// The count that's expected comes from the draft alone, wherever the notices were put.
test "a notice doesn't cost a page when scenes change places" (
  drawn: Scenes,
  nights: [(Bool, u8, u8); 5],
  max_height: Height,
) {
  var scenes = numbered(drawn + drawn)
  var pages = first_pages(scenes.flat_map(scene => scene), max_height)
  for (is_cut, from, to) in nights {
    scene = scenes.remove(from % scenes.size)
    if not is_cut or scenes.size < 2 { scenes.insert(to % (scenes.size + 1), scene) }
    next = next_issue(pages, scenes.flatten(), max_height).script.pages

    positions = unchanged_positions(without_notices(pages), without_notices(next))
    notice_pages = pages.count(page => {
      not page.lines.is_empty() and page.lines.all(line => line.kind is :omitted)
    })

    expect kept_count(pages, next) >= most_in_order(positions) + notice_pages
    pages = next
  }
}
