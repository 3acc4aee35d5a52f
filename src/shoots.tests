// Issues drafts night after night, for the tests that don't run the whole command.
import ./draft
import ./issue { Issue }
import ./locked_script { LockedScript, as_read }
import ./paging { first_pages }
import ./revising { sheets_for }
import ./script { Page, Paragraph }
import ./stars { Stars }

// What a night's draft makes of these pages. It fails if the sheets don't pass their check.
pub fn next_issue(previous: [Page], text: [Paragraph], max_height: Size) -> Issue {
  script = as_read(previous)
  Issue.checked(script, text, sheets_for(script, text, max_height))
}

// An issue for each draft, of which the first is locked.
pub fn shoot(drafts: [List<Paragraph>], max_height: Size) -> List<Issue> {
  var issues: List<Issue> = [
    Issue.checked(LockedScript.empty(), drafts[0], first_pages(drafts[0], max_height)),
  ]
  for text in drafts[1..] {
    issues.push(next_issue(issues[issues.size - 1].script.pages, text, max_height))
  }

  issues
}

// A sketch is a draft on one line. A space ends a line of the draft, and an underscore is a space.
pub fn sketched(sketch: Str) -> List<Paragraph> {
  draft.parse(sketch.replace(" ", "\n").replace("_", " "))
}

// The pages have five lines, which hold three paragraphs of action.
pub fn sketched_shoot(sketches: [Str]) -> List<Issue> { shoot(sketches.map(sketched), 5) }

pub const three_pages = "#1 a b #2 c d e f g"  // 1[1,a,b] 2[2,c,d] 3[e,f,g]

// Each page's number, and its lines in brackets.
pub fn shown(pages: [Page], stars: Stars = Stars {}) -> Text {
  pages.map(page => "{page.label}[{shown_lines(page, stars).join(",")}]").join(" ")
}

fn shown_lines(page: Page, stars: Stars) -> List<Text> {
  List.filled_by(page.line_count(), at => {
    "{page.lines.get(at)?.printed() else ""}{if stars.has(page.label, at) { "*" } else { "" }}"
  })
}

// Shows the sheets that go out for the last of these sketches.
pub fn last_sheets(sketches: [Str]) -> Text {
  shown(sketched_shoot(sketches)[sketches.size - 1].sheets)
}
