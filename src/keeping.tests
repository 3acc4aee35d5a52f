import ./draft
import ./locked_script { as_read }
import ./paging { first_pages }
import ./revising { sheets_for }
import ./shoots { last_sheets }
import ./texts { page_starts }

fn intact_starts(before: Str, after: Str) -> Text {
  page_starts(before, after, texts => {
    var places = List<Place>()
    for page, place in plan(texts).intact {
      if place is some(span) {
        places.push(Place { page, start: span.start, end: span.end })
      }
    }

    places
  })
}

test "pages are found around an edit and around new text" {
  expect intact_starts("#1 a| b| c", "#1 a x_y c") == "0 - 4"
  expect intact_starts("#1 a| b|| c", "#1 a x b c") == "0 3 - 4"
}

test "a page inside a paragraph is found when the rest of the paragraph changes" {
  expect intact_starts("#1 a_b|_c_d|_e", "#1 x_a_b_c_d_e_y") == "- 4 6"
}

test "a page is found when its first speech also comes just before it" {
  expect intact_starts("#1 @A evet  x| @A evet  b", "#1 @A evet  b") == "- 1"
}

test "a short page that was cut doesn't take the same words from far away" {
  expect intact_starts("#1 a| evet| b c d evet", "#1 x b c d evet y") == "- - 2"
  expect intact_starts("#1 a| evet| b c d evet e", "#1 x b c d evet y") == "- - -"
}

test "a page is found when more text than its own has moved past it" {
  expect intact_starts("#1 a b| c| d", "#1 c a b x") == "- 1 -"
}

test "an edit among identical pages changes only its own page" {
  expect intact_starts("#1| a a| a a| a a", "#1 a x a a a a") == "0 - 3 5"
  expect intact_starts("#1| a a| a a| a a", "#1 a x a a y a") == "0 - 3 -"
}

test "a page that would follow a stranded name isn't kept" {
  expect intact_starts("#1 @A a| b", "#1 @A b") == "- -"
}

test "two pages stay, though the one that passes them has more paragraphs" {
  expect intact_starts("#1| a| b| c d e", "#1 c d e a b") == "0 4 5 -"
}

test "pages that a flashback repeats count too, and stay with their scene" {
  before = "#1| a| x| y| b c d| e f| #2 x y"
  expect intact_starts(before, "#1 b c d e f a x y #2 x y") == "0 6 7 8 - - 9"
}

test "a paragraph's next page stays as it is, though its lines would now wrap differently" {
  words = List.filled_by(40, at => "söz{at}").join("_")
  expect last_sheets(["#1 @A {words}", "#1 @A {words.replace("söz1_", "")}"])
    == "1[1,A,söz0 söz2 söz3 söz4 söz5 söz6 söz7,söz8 söz9 söz10 söz11 söz12]"
}

test "when a long scene and a short one change places, the long one's pages stay" {
  speeches = List.filled_by(6, at => List.filled_by(250, word => "s{at}.{word}").join(" "))
  long = "#1\n" + speeches.map(speech => "@A\n{speech}\n").join("")
  short = "#2\n" + List.filled_by(16, at => "@B\nSöz {at}.\n").join("")
  pages = first_pages(draft.parse(long + short))
  sheets = sheets_for(as_read(pages), draft.parse(short + long))
  expect pages.size == 7
  expect sheets.map(sheet => "{sheet.label}") == ["0A", "6", "7"]
}

test "a long scene's pages stay when a short one passes it, though a flashback repeats them" {
  speeches = List.filled_by(6, at => List.filled_by(250, word => "s{at}.{word}").join(" "))
  long = speeches.map(speech => "@A\n{speech}\n").join("")
  short = List.filled_by(16, at => "@B\nSöz {at}.\n").join("")
  pages = first_pages(draft.parse("#1\n#2\n{long}#3\n{short}#4\n{long}"))
  sheets = sheets_for(as_read(pages), draft.parse("#1\n#3\n{short}#2\n{long}#4\n{long}"))
  expect sheets.map(sheet => "{sheet.label}") == ["1", "1A", "6", "7"]
}

test "an unchanged page doesn't give way to pages that go out for their cues anyway" {
  before = "#1 @A k l m n o p q r s t u v #2 x y"  // 2[m,n,o,p,q] 3[r,s,t,u,v] 4[2,x,y]
  expect last_sheets([before, "#2 x y #1 @B k l m n o p q r s t u v"])
    == "1[] 2[] 3[] 4A[1,B,k,l] 4B[m,n,o,p,q] 4C[r,s,t,u,v]"
}

test "a page whose words two speakers now say stays with its own" {
  expect last_sheets(["#1 @A s t u", "#1 @B s t u @A v u"]) == "1[1,B,s,t] 1A[u,A,v]"
}

const before_short_page = "#1 @A p q #2 @B s t #3 @B u v"
const short_page = "#1 @A p q r #2 @B s t #3 @B u v"  // 1[1,A,p,q] 1A[r] 2[2,B,s,t] 3[3,B,u,v]

test "a short page that can stay, cue and all, does, though that pushes scenes off their pages" {
  expect last_sheets([before_short_page, short_page, "#1 @A p q #2 @C s t #3 @A u r"])
    == "1aA[2,C,s,t] 1aB[3,A,u] 2[] 3[]"
}

test "a short page that goes out for its cue pushes no scene, in either direction" {
  expect last_sheets([before_short_page, short_page, "#1 @A p q #2 @C x y #3 @C z r"])
    == "1A[] 2[2,C,x,y] 3[3,C,z,r]"
  expect last_sheets([before_short_page, "{before_short_page} r", "#1 @C x r #2 @C y z #3 @B u v"])
    == "1[1,C,x,r] 2[2,C,y,z] 3A[]"
}

test "a short page that goes out for its cue doesn't push its own scene's renamed speeches" {
  first = "#1 @A p q @B s @B t @B u @B v"  // 2[B,s,B,t] 3[B,u,B,v]
  second = first.replace("q", "q r")
  expect last_sheets([first, second, first.replace("@B", "@C") + " r"])
    == "1A[] 2[C,s,C,t] 3[C,u,C,v] 3A[r]"
}
