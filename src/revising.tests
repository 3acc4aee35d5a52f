import ./draft
import ./issue { Issue }
import ./locked_script { as_read }
import ./page_model {
  between_kept, flat, is_recognizable, kept_count, most_in_order, unchanged_positions,
}
import ./paging { first_pages }
import ./samples { Block, Height, Night, Opening, apply, blocks_of }
import ./shoots { last_sheets, next_issue, three_pages }

test "the same draft issues nothing" { expect last_sheets([three_pages, three_pages]) == "" }

test "an edit reissues only its own page" {
  expect last_sheets([three_pages, "#1 a b #2 x d e f g"]) == "2[2,x,d]"
  expect last_sheets([three_pages, "#1 a b #2 d e f g"]) == "2[2,d]"
}

test "what doesn't fit goes on lettered pages" {
  expect last_sheets([three_pages, "#1 a b #2 w x y z c d e f g"]) == "2[2,w,x] 2A[y,z,c] 2B[d]"
}

test "text that's added between two pages reissues neither" {
  expect last_sheets([three_pages, "#1 a b x #2 c d e f g"]) == "1A[x]"
  expect last_sheets([three_pages, "#0 x {three_pages} y"]) == "0A[0,x] 3A[y]"
}

test "lettered pages are locked like any others" {
  second = "#1 a b #2 c d w x y z e f g"
  expect last_sheets([three_pages, second]) == "2A[w,x,y] 2B[z]"
  expect last_sheets([three_pages, second, "#1 a b #2 c d p w x y q z r e f g"])
    == "2aA[p] 2AA[q] 2C[r]"
}

test "text stays on its page when the pages around it change too" {
  expect last_sheets([three_pages, "#1 b #2 c x e g"]) == "1[1,b] 2[2,c,x] 3[e,g]"
  expect last_sheets([three_pages, "#1 p q #2 r s t u v"]) == "1[1,p,q] 2[2,r,s] 3[t,u,v]"
}

test "an overflow goes on the next page, if that has changed and has room" {
  expect last_sheets([three_pages, "#1 a b #2 x c d e g"]) == "2[2,x,c] 3[d,e,g]"
}

test "an overflow gets a lettered page if the next page's own text wouldn't fit with it" {
  expect last_sheets([three_pages, "#1 a b #2 x c d e y f g"]) == "2[2,x,c] 2A[d] 3[e,y,f] 3A[g]"
}

test "a heading isn't left at the foot of a page when the next one goes out too" {
  expect last_sheets(["#1 a b c d", "#1 x #2 y d"]) == "1[1,x] 2[2,y,d]"
}

test "a name shares a page with what is now the start of its speech" {
  speech = "#1 @A s t u v"  // 1[1,A,s,t] 2[u,v]
  expect last_sheets([speech, "#1 @A u v"]) == "1[1,A,u] 2[v]"
  expect last_sheets([speech, "#1 @A (x) (y) s t u v"]) == "1[1] 1A[A,(x),(y),s,t]"
}

test "a direction with parentheses inside it doesn't count as the start of the speech" {
  speech = "#1 @A (x(y)) s t u"  // 1[1,A,(x(y)),s] 2[t,u]
  expect last_sheets([speech, "#1 @A (x(y)) t u"]) == "1[1,A,(x(y)),t] 2[u]"
}

test "a name that the issued script strands is mended" {
  text = draft.parse("#1\n@A\ns")
  lines = first_pages(text)[0].lines
  stranded = [
    Page { label: Label { number: 1 }, revision: 0, lines: lines[..2] },
    Page { label: Label { number: 2 }, revision: 0, lines: lines[2..] },
  ]

  expect sheets_for(as_read(stranded), text).map(page => page.lines.size) == [1, 2]
}

// Whether a sheet ends with a heading whose scene starts on another of these sheets, although it
// would be at least half full without the heading.
fn strands_heading(issued: Issue, max_height: Size) -> Bool {
  filled = issued.script.pages.filter(page => not page.lines.is_empty())
  any at in 1..filled.size {
    lines = filled[at - 1].lines
    above = (lines.find_last_where(line => line.kind is not :heading) else -1) + 1
    issued.sheets.has(filled[at - 1])
      and issued.sheets.has(filled[at])
      and above < lines.size
      and 2 * height(lines[..above]) >= max_height
      and filled[at].lines[0].kind is not :heading | :omitted
  }
}

test "night after night, every issue passes its check, and no untouched page goes out" (
  opening: Opening,
  nights: [Night; 4],
  max_height: Height,
) {
  var blocks = blocks_of(opening)
  var pages = first_pages(blocks.flat_map(block => block), max_height), id = blocks.size
  for edits in nights {
    for change in edits {
      id += 1
      apply(change, edit blocks, id)
    }

    text = blocks.flat_map(block => block)
    issued = next_issue(pages, text, max_height)
    expect issued.script.pages.all(page => height(page.lines) <= max_height)
    expect sheets_for(as_read(issued.script.pages), text, max_height).is_empty()
    expect not strands_heading(issued, max_height)

    // Two pages that have swapped places can't both stay, but as many as can, do.
    positions = unchanged_positions(pages, issued.script.pages)
    expect kept_count(pages, issued.script.pages) >= most_in_order(positions)

    // If none have swapped, all stay. The positions can't show a swap with a page of directions.
    may_have_moved = edits.any(change => change is :move(_, _))
      or pages.any(page => page.lines.any(line => line.kind is :omitted))
    has_hidden_page = pages.any(page => not (page.lines.is_empty() or is_recognizable(page)))
    is_in_order = not may_have_moved or (positions.is_sorted() and not has_hidden_page)

    for index, page in pages {
      if not is_recognizable(page) or issued.script.pages.has(page) { continue }
      others = if is_in_order {
        issued.script.pages
      } else {
        between_kept(pages, index, issued.script.pages)
      }

      expect not flat(others.flat_map(other => other.lines)).contains(flat(page.lines))
    }

    pages = issued.script.pages
  }
}

test "when every page is rewritten, each heading still goes with its scene" (
  before: Opening,
  after: Opening,
  max_height: Height,
) {
  pages = first_pages(samples.script_of(before), max_height)
  var text = Block.heading.paragraphs(1)
  for at, block in after { text.append(block.paragraphs(100 + at)) }
  issued = next_issue(pages, text, max_height)
  expect not strands_heading(issued, max_height)
}
