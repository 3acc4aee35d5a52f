import ./chains { Place }
import ./shoots { sketched }
import ./wrapping { words_of_paragraphs }

// Takes two sketches, of which `before` has a bar at each page break. Shows where `find` has each
// page start in `after`, counting words.
pub fn page_starts(before: Str, after: Str, find: fn(Texts) -> List<Place>) -> Text {
  var pages = List<Span>(), sketch = ""
  for part in before.split('|') {
    sketch.add(part)
    pages.push(Span {
      start: pages.last()?.end else 0,
      end: sketch.replace("_", " ").words().count(),
    })
  }

  old_words = words_of_paragraphs(sketched(sketch))
  new_words = words_of_paragraphs(sketched(after))
  found = find(Texts { pages, old_words, new_words })
  List
    .filled_by(pages.size, page => {
      all = Set.of(found.filter(place => place.page == page).map(place => place.start)).keys()
      if all.is_empty() { "-" } else { all.sorted().map(start => "{start}").join(",") }
    })
    .join(" ")
}
