import ./draft
import ./issue { Issue }
import ./paging { first_pages }

// Locks the first draft on pages of five lines, which hold three paragraphs, and issues each of the
// others. Shows the last one's sheets.
fn last_sheets(drafts: [Str]) -> Text {
  var pages = first_pages(draft.parse(drafts[0]), 5), sheets = List<Page>()
  for text in drafts[1..] {
    sheets = sheets_for(pages, draft.parse(text), 5)
    pages = Issue.checked(pages, draft.parse(text), sheets).pages
  }

  sheets
    .map(page => "{page.label}[{page.lines.map(line => copy line.printed()).join(",")}]")
    .join(" ")
}

// The same, for drafts whose paragraphs are single words.
fn revised(drafts: [Str]) -> Text {
  texts = drafts.map(text => text.replace(" ", "\n"))
  last_sheets(texts.map(text => text[..]))
}

const locked = "#1 a b #2 c d e f g"  // 1[1,a,b] 2[2,c,d] 3[e,f,g]

test "the same draft issues nothing" { expect revised([locked, locked]) == "" }

test "an edit reissues only its own page" {
  expect revised([locked, "#1 a b #2 x d e f g"]) == "2[2,x,d]"
  expect revised([locked, "#1 a b #2 d e f g"]) == "2[2,d]"
}

test "what doesn't fit goes on lettered pages" {
  expect revised([locked, "#1 a b #2 w x y z c d e f g"]) == "2[2,w,x] 2A[y,z,c] 2B[d]"
}

test "text that's added between two pages reissues neither" {
  expect revised([locked, "#1 a b x #2 c d e f g"]) == "1A[x]"
  expect revised([locked, "#0 x {locked} y"]) == "0A[0,x] 3A[y]"
}

test "lettered pages are locked too" {
  second = "#1 a b #2 c d w x y z e f g"
  expect revised([locked, second]) == "2A[w,x,y] 2B[z]"
  expect revised([locked, second, "#1 a b #2 c d p w x y q z r e f g"]) == "2aA[p] 2AA[q] 2C[r]"
}

test "text stays on its page when the pages around it change too" {
  expect revised([locked, "#1 b #2 c x e g"]) == "1[1,b] 2[2,c,x] 3[e,g]"
  expect revised([locked, "#1 p q #2 r s t u v"]) == "1[1,p,q] 2[2,r,s] 3[t,u,v]"
}

test "an overflow goes on the next page, if that has changed and has room" {
  expect revised([locked, "#1 a b #2 x c d e g"]) == "2[2,x,c] 3[d,e,g]"
}

test "a cut scene leaves a notice and blank pages, which go out once" {
  expect revised([locked, "#1 a b"]) == "2[2 OMITTED] 3[]"
  expect revised([locked, "#1 a b", "#1 a x"]) == "1[1,a,x]"
}

test "a scene that comes back fills its old pages" {
  expect revised([locked, "#1 a b", locked]) == "2[2,c,d] 3[e,f,g]"
}

test "a name shares a page with what is now the start of its speech" {
  speech = "#1 @A s t u v"  // 1[1,A,s,t] 2[u,v]
  expect revised([speech, "#1 @A u v"]) == "1[1,A,u] 2[v]"
  expect revised([speech, "#1 @A (x) (y) s t u v"]) == "1[1] 1A[A,(x),(y),s,t]"
}

test "a paragraph's next page stays as it is, though its lines would now wrap differently" {
  words = List.filled_by(40, at => "söz{at}").join(" ")
  expect last_sheets(["#1\n@A\n{words}", "#1\n@A\n{words.replace("söz1 ", "")}"])
    == "1[1,A,söz0 söz2 söz3 söz4 söz5 söz6 söz7,söz8 söz9 söz10 söz11 söz12]"
}

test "a name that the issued script strands is mended" {
  text = draft.parse("#1\n@A\ns")
  lines = first_pages(text)[0].lines
  stranded = [
    Page { label: Label { number: 1 }, revision: 0, lines: lines[..2] },
    Page { label: Label { number: 2 }, revision: 0, lines: lines[2..] },
  ]

  expect sheets_for(stranded, text).map(page => page.lines.size) == [1, 2]
}
