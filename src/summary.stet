// Tells the script's coordinator what a revision does.
import ./issue { Issue }
import ./labels { Label }
import ./script { Page, paragraphs_of, scene_numbers }

pub fn lines(revised: Issue) -> List<Text> {
  first = revised.sheets.first() else return ["no page has changed"]
  var summary: List<Text> = [
    "revision {first.revision}: {revised.sheets.size.with_noun("sheet", "sheets")}",
  ]

  old_labels = Set<Label>.of(revised.previous.map(page => page.label))
  for sheet in revised.sheets {
    verb = if old_labels.has(sheet.label) { "replace" } else { "add" }
    summary.push(
      "{verb} page {sheet.label}{if sheet.lines.is_empty() { " (now blank)" } else { "" }}"
    )
  }

  cut_earlier = Set<Text>.of(cut_scenes(revised.previous))
  for number in cut_scenes(revised.pages) {
    if not cut_earlier.has(number) { summary.push("scene {number} is cut") }
  }

  summary
}

fn cut_scenes(pages: [Page]) -> List<Text> {
  scene_numbers(paragraphs_of(pages).filter(paragraph => paragraph.kind is :omitted))
}
