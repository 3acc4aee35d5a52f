import ./draft
import ./paging { first_pages }
import ./shoots { shown, sketched_shoot, three_pages }

// Shows the last sketch's pages that differ from those of `sketches[held_at]`, with their stars.
fn starred_since(held_at: Size, sketches: [Str]) -> Text {
  issues = sketched_shoot(sketches)
  (held, pages) = (issues[held_at].script.pages, issues[issues.size - 1].script.pages)
  shown(pages.filter(page => not held.has(page)), find(held, pages))
}

fn tonight(sketches: [Str]) -> Text { starred_since(sketches.size - 2, sketches) }

fn all_nights(sketches: [Str]) -> Text { starred_since(0, sketches) }

test "a new or changed word is starred, and text that slides to another sheet isn't" {
  expect tonight([three_pages, "#1 a b #2 x d e f g"]) == "2[2,x*,d]"
  expect tonight([three_pages, "#1 a b #2 x y c d e f g"]) == "2[2,x*,y*] 2A[c,d]"
  expect tonight([three_pages, "#1 a b #2 x c d e g"]) == "2[2,x*,c] 3[d,e*,g]"
}

test "a word changes with its kind, its spaces, and whether it starts a paragraph" {
  expect tonight(["#1 @A a \\(b)", "#1 @A a (b)"]) == "1[1,A,a,(b)*]"
  expect tonight(["#1 a_b c", "#1 a__b c"]) == "1[1,a  b*,c]"
  expect tonight(["#1 a_b", "#1 a b"]) == "1[1,a,b*]"
}

test "text that only wraps differently isn't starred, even if the speech says one word over again" {
  speech = "_şöyle".repeat(10)
  expect tonight(["#1 @A bu{speech}", "#1 @A bambaşkası{speech}"])
    == "1[1,A,bambaşkası{" şöyle".repeat(4)}*,şöyle{" şöyle".repeat(5)}]"
}

test "a gap is starred at the word before it, or else at the word after it, if that's on a sheet" {
  expect tonight([three_pages, "#1 a b #2 d e f g"]) == "2[2*,d]"
  expect tonight([three_pages, "#1 a b #2 c d e f"]) == "3[e,f*]"
  expect tonight([three_pages, "#1 a b #2 c d f g"]) == "3[f*,g]"
  expect tonight([three_pages, "#1 a b #2 x d f g"]) == "2[2,x*,d*] 3[f,g]"
  expect tonight(["#1 a b c d e f g h", "#1 a b f g h"]) == "2[*]"
  expect tonight(["#1 a b c d e f g h", "#1 a b g h"]) == "2[*] 3[g*,h]"
}

test "for a gap's star, a page that goes out just for its cue counts as one that stays" {
  expect tonight(["#1 @A p q r s t u v  a b", "#1 @B p q r s t u v  b"])
    == "1[1,B*,p,q] 2[r,s,t,u,v] 3[b*]"
}

test "a gap with no word before it is starred at the first word" {
  lines = first_pages(draft.parse("#1\na"))[0].lines
  page = Page { label: Label { number: 1 }, revision: 0, lines }
  titled = Page { ..page, lines: [Piece { kind: :action, text: "title" }] + lines }
  expect shown([page], find([titled], [page])) == "1[1*,a]"
}

test "text that changes places is removed and added" {
  expect tonight(["#1 a_b c", "#1 c a_b"]) == "1[1,c*,a b*]"
}

test "a copy of a page that stays is new" {
  expect tonight(["#1 a b c d e", "#1 a b c d e c d e"]) == "1A[c*,d*,e*]"
}

test "a new notice and a blank sheet are starred, but not again on a later night" {
  expect tonight([three_pages, "#1 a b"]) == "2[2 OMITTED*] 3[*]"
  expect tonight(["#1 #2 #3", "#1 #3", "#1_x #3"]) == "1[1 x*,2 OMITTED,3]"
}

test "over several nights, only what differs from the held script is starred" {
  (second, third) = ("#1 x b #2 y d e f g", "#1 a b #2 y z e f g")
  expect tonight([three_pages, second, third]) == "1[1,a*,b] 2[2,y,z*]"
  expect all_nights([three_pages, second, third]) == "1[1,a,b] 2[2,y*,z*]"
}

test "a page that was changed back has no star, even for a gap after it, unless it's blank" {
  expect all_nights([three_pages, "#1 a b #2 x d e f g", "#1 a b #2 c d f g"]) == "2[2,c,d] 3[f*,g]"

  cut = "#1 a b #2 c d"
  expect starred_since(1, [three_pages, cut, three_pages, cut]) == "3[*]"
}
