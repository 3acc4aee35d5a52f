// Tells the script's coordinator what a pile of sheets does.
import ./labels { Label }
import ./pile { Pile }
import ./script { Page, paragraphs_of, scene_numbers }

pub fn lines(pile: Pile) -> List<Text> {
  latest = pile.sheets.max_by(sheet => sheet.revision) else return ["no page has changed"]
  var summary: List<Text> = [
    "revision {latest.revision}: {pile.sheets.size.with_noun("sheet", "sheets")}",
  ]

  old_labels = Set<Label>.of(pile.held.map(page => page.label))
  for sheet in pile.sheets {
    verb = if old_labels.has(sheet.label) { "replace" } else { "add" }
    note = if sheet.lines.is_empty() { " (now blank)" } else { "" }
    count = pile.stars.count_on(sheet)
    summary.push("{verb} page {sheet.label}{note}: {count.with_noun("star", "stars")}")
  }

  cut_earlier = Set<Text>.of(cut_scenes(pile.held))
  for number in cut_scenes(pile.pages) {
    if not cut_earlier.has(number) { summary.push("scene {number} is cut") }
  }

  summary
}

fn cut_scenes(pages: [Page]) -> List<Text> {
  scene_numbers(paragraphs_of(pages).filter(paragraph => paragraph.kind is :omitted))
}
