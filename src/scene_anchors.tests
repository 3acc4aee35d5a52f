import ./draft
import ./labels { Label }
import ./paging { first_pages }
import ./script { Page, Paragraph }
import ./shoots { last_sheets, next_issue }

test "a scene that moves with a new speaker doesn't take several others along" {
  first = "#1 @A k l m n o p q #2 a b #3 c d"  // 1[1,A,k,l] 2[m,n,o,p,q] 3[2,a,b] 4[3,c,d]
  expect last_sheets([first, "#2 w x #3 y z #1 @B k l m n o p q"])
    == "1[] 2[] 3[2,w,x] 4[3,y,z] 4A[1,B,k,l] 4B[m,n,o,p,q]"
}

test "a long scene whose pages all change outweighs two short ones that pass it" {
  first = "#1 a b c d e f g h #2 i #3"  // 1[1,a,b] 2[c,d,e] 3[f,g,h] 4[2,i,3]
  expect last_sheets([first, "#2 j #3 #1 a x c y e f z h"]).ends_with("2[c,y,e] 3[f,z,h] 4[]")
}

test "a long scene whose speeches are all renamed outweighs one whose paragraphs still match" {
  long = "#1 @A a @A b @A c @A d @A e"  // 1[1,A,a] 2[A,b,A,c] 3[A,d,A,e] 4[2,f,g]
  expect last_sheets(["{long} #2 f g", "#2 f g2 g {long.replace("@A", "@B")}"])
    .ends_with("2[B,b,B,c] 3[B,d,B,e] 4[]")
}

test "text stays on its page when just a heading moves, or the scenes are numbered again" {
  expect last_sheets(["#1 a b #2 c d e f g", "#1 a x c d #2 e f y"])
    == "1[1,a,x] 2[c,d] 3[2,e,f] 3A[y]"
  expect last_sheets(["#1 a b #2 c d #3 e f", "#2 a b #3 c d #4 e f"])
    .ends_with("2[3,c,d] 3[4,e,f]")
}

// The test below gives lines to another scene's speaker, on a night when the scenes between change
// too. Each paragraph is one word, and so one line. No page of those lines can stay, since its cue
// changes.

type Length = Int where 1 <= it <= 9
type Height = Int where 5 <= it <= 9
type Change = untouched | renamed | reworded

// A scene's lines, how many of them make a speech, and what happens to it.
data Drawn { length: Length, speech_length: Length, change: Change }
type Scenes = List<Drawn> where 2 <= it.size <= 6

// Some lines of one scene's last speech, and where they go in another scene.
data Gift { from: u8, count: Length, to: u8, place: u8 }

// Each scene is its heading, and then its names and lines.
fn written(scenes: [Drawn], is_tonight: Bool) -> List<List<Text>> {
  List.filled_by(scenes.size, at => {
    change: Change = if is_tonight { scenes[at].change } else { :untouched }
    var lines: List<Text> = ["#{at + 1}"]
    for line in 0..scenes[at].length {
      if line % scenes[at].speech_length == 0 {
        lines.push(if change is :renamed { "@B{at}" } else { "@A{at}" })
      }

      lines.push("söz{at}.{line}.{if change is :reworded { "yeni" } else { "" }}")
    }

    lines
  })
}

fn parsed(scenes: [List<Text>]) -> List<Paragraph> {
  draft.parse(scenes.flat_map(lines => lines).join("\n"))
}

fn page_with(start: Str, pages: [Page]) -> Label {
  page = pages.first_where(other => other.lines.any(line => line.text.starts_with(start)))
  copy (page else panic("the script has the line")).label
}

fn check_gift(drawn: [Drawn], gift: Gift, max_height: Size) {
  (from, to) = (gift.from % drawn.size, gift.to % drawn.size)
  if from == to { return }

  // The lines are taken as they were issued, and their speech keeps its first.
  var scenes = written(drawn, true)
  issued = written(drawn, false)
  count = min(gift.count, (drawn[from].length - 1) % drawn[from].speech_length)
  scenes[from].truncate(scenes[from].size - count)
  var place = 3 + gift.place % (scenes[to].size - 2)
  if scenes[to][place - 1].starts_with("@") { place -= 1 }
  scenes[to] = scenes[to][..place] + issued[from].last_items(count) + scenes[to][place..]

  pages = first_pages(parsed(issued), max_height)
  next = next_issue(pages, parsed(scenes), max_height).script.pages
  for at in 0..drawn.size {
    // A scene isn't pushed back onto earlier pages. Nor is it pushed on, leaving its first blank.
    first = page_with("söz{at}.0.", pages)
    heading = page_with("{at + 1}", pages)
    expect page_with("söz{at}.0.", next) >= heading
    expect next.any(page => heading <= page.label <= first and not page.lines.is_empty())
  }
}

test "a page that goes out anyway never pushes other scenes off their pages" (
  drawn: Scenes,
  gift: Gift,
  max_height: Height,
) {
  check_gift(drawn, gift, max_height)
}
