import ./draft
import ./paging { first_pages }
import ./samples { Block }
import ./script { Paragraph }
import ./shoots { next_issue, shoot, sketched }

fn one_page(text: Str) -> List<Page> { first_pages(sketched(text)) }

// Stars on page 1, each with the paragraphs that it's said to stand in for.
fn stars_at(lines: [(Size, Str)]) -> Stars {
  Stars {
    held_words: Map.of(
      lines,
      ((index, text)) => (
        Line { page: Label { number: 1 }, index },
        text.words().map(word => Piece { kind: :action, text: word }),
      ),
    ),
  }
}

fn passes(before: Str, after: Str, lines: [(Size, Str)]) -> Bool {
  misses_no_change(stars_at(lines), one_page(before), one_page(after))
}

test "stars that miss a change, a gap or a move are refused" {
  expect passes("#1 a b", "#1 a x", [(2, "b")])
  expect not passes("#1 a b", "#1 a x", [])
  expect not passes("#1 a b", "#1 a x", [(1, "a")])

  expect passes("#1 a b c", "#1 a c", [(1, "a b")])
  expect not passes("#1 a b c", each("#1 a c", "#1 a b"), [])

  expect passes("#1 a b c", "#1 b c a", [(1, "a b"), (3, "")])
  expect not passes("#1 a b c", "#1 b c a", [(each(0..4), each("", "a", "a b"))])
}

test "a star that wouldn't be printed is refused" {
  pages = one_page("#1 a")
  expect are_on_sheets(stars_at([(1, "")]), pages, Cues.of(pages))
  expect not are_on_sheets(stars_at([(2, "")]), pages, Cues.of(pages))
  expect not are_on_sheets(stars_at([(1, "")]), [], Cues.of(pages))
}

test "a star is refused for a cue that isn't there, or whose page stays" {
  pages = first_pages(draft.parse("#1\n@A\ns\nt\nu"), 5)
  on_cue = pages.map(page => Stars { on_cues: Set.of([page.label]) })
  expect are_on_sheets(on_cue[1], pages, Cues.of(pages))
  expect not are_on_sheets(on_cue[0], pages, Cues.of(pages))
  expect not are_on_sheets(on_cue[1], pages[..1], Cues.of(pages))
}

test "a first issue has every page and no star" {
  text = draft.parse("#1\na\nb\nc")
  first = Issue.checked(LockedScript.empty(), text, first_pages(text, 5))
  expect Pile.of_issue(first).sheets == first.script.pages
  expect Pile.of_issue(first).stars == Stars {}
}

// The generated tests below have their own way to read a script, and don't compare it by a diff.

// A printed line. Each word has its kind, and whether it starts a paragraph.
data Row { words: List<Text>, is_starred: Bool, stays: Bool }

fn plain_words(line: Piece) -> List<Text> {
  var words = line.text.words().map(word => "<{line.kind.code}+{word}>")
  if not line.continues { words[0] = words[0].replace("+", "|") }
  words
}

fn held_words(pile: Pile) -> List<Text> {
  pile.held.flat_map(page => page.lines.flat_map(plain_words))
}

fn rows_of(pile: Pile) -> List<Row> {
  var rows = List<Row>()
  for page in pile.pages {
    stays = pile.held.any(other => {
      other.label == page.label
        and other.lines.flat_map(plain_words) == page.lines.flat_map(plain_words)
    })

    if page.lines.is_empty() and pile.sheets.has(page) {
      rows.push(Row { words: [], is_starred: pile.stars.has(page.label, 0), stays })
    }

    for at, line in page.lines {
      rows.push(Row { words: plain_words(line), is_starred: pile.stars.has(page.label, at), stays })
    }
  }

  rows
}

fn has_stretches_in_order(pile: Pile) -> Bool {
  held = held_words(pile).join("")
  var done: Size = 0
  for stretch in rows_of(pile).split_where(row => row.is_starred) {
    text = stretch.flat_map(row => row.words).join("")
    done += (held[done..].find_bytes(text) else return false) + text.size
  }

  true
}

// The stars that the rules give, if no word comes twice and none has moved.
fn expected_stars(pile: Pile) -> List<Bool> {
  (before, rows) = (held_words(pile), rows_of(pile))
  after = rows.flat_map(row => row.words)
  can_mark = Set<Text>.of(rows.filter(row => not row.stays).flat_map(row => row.words))
  var marked = Set<Text>.of(after.filter(word => not before.has(word)))
  for gap in 0..=after.size {
    (left, right) = (after.get(gap - 1), after.get(gap))
    from = if left is some(word) { before.find(word) else continue } else { -1 }
    to = if right is some(word) { before.find(word) else continue } else { before.size }
    if to == from + 1 { continue }
    if left is some(word) and can_mark.has(word) {
      marked.add(word)
    } else if right is some(word) and can_mark.has(word) {
      marked.add(word)
    }
  }

  rows.map(row => row.words.is_empty() or row.words.any(word => marked.has(word)))
}

type Height = Int where 5 <= it <= 12
type Count = Int where 0 <= it <= 30

// Takes some words out of a paragraph, and puts some in. With a `Count` of 30 it takes out them
// all.
data Edit { paragraph: u8, place: u8, removed: Count, added: Count, is_new_paragraph: Bool }
type Night = List<Edit> where it.size <= 5

// Each word that's put in has a new id, and is spelled by what's left over from `vocabulary`.
type Writer { paragraphs: List<List<Text>> = [], vocabulary: Size, last_id: Size = 0 }

fn Writer.apply(edit self, change: Edit) {
  at = change.paragraph % (@paragraphs.size + 1)
  if change.is_new_paragraph or at == @paragraphs.size { @paragraphs.insert(at, []) }

  added = List.filled_by(change.added, more => "söz{(@last_id + more) % @vocabulary}")
  @last_id += change.added
  words = copy @paragraphs[at]
  start = if change.removed == 30 { 0 } else { change.place % (words.size + 1) }
  end = if change.removed == 30 { words.size } else { min(start + change.removed, words.size) }
  @paragraphs[at] = words[..start] + added + words[end..]
  @paragraphs.retain(paragraph => not paragraph.is_empty())
}

// A locked script, and its issue after each night.
fn writers_shoot(nights: [Night], vocabulary: Size, max_height: Size) -> List<Issue> {
  var writer = Writer { vocabulary }, drafts = List<List<Paragraph>>()
  for edits in nights {
    for change in edits { writer.apply(change) }
    drafts.push(draft.parse("#1\n" + writer.paragraphs.map(words => words.join(" ")).join("\n")))
  }

  shoot(drafts, max_height)
}

test "where no word repeats, the stars are just those that the rules give" (
  nights: [Night; 5],
  max_height: Height,
) {
  for issued in writers_shoot(nights, 10_000, max_height)[1..] {
    pile = Pile.of_issue(issued)
    expect pile.sheets == issued.sheets
    expect rows_of(pile).map(row => row.is_starred) == expected_stars(pile)
  }
}

type Vocabulary = Int where 1 <= it <= 7

test "however the words repeat, the unstarred stretches were in the held script, in order" (
  nights: [Night; 5],
  vocabulary: Vocabulary,
  max_height: Height,
) {
  for issued in writers_shoot(nights, vocabulary, max_height)[1..] {
    expect has_stretches_in_order(Pile.of_issue(issued))
  }
}

type Blocks = List<Block> where it.size <= 15

test "when scenes are cut and speeches move, the unstarred stretches were in the held script" (
  blocks: Blocks,
  order: List<u8>,
  max_height: Height,
) {
  locked = first_pages(samples.script_of(blocks), max_height)
  var left = List.filled_by(blocks.size, at => blocks[at].paragraphs(at + 2))
  var text = Block.heading.paragraphs(1)
  for pick in order.first_items(blocks.size) { text.append(left.remove(pick % left.size)) }

  issued = next_issue(locked, text, max_height)
  expect has_stretches_in_order(Pile.of_issue(issued))
}

test "a catch-up from any night gives the last script, with the stars that the rules give" (
  nights: [Night; 5],
  max_height: Height,
) {
  issues = writers_shoot(nights, 10_000, max_height)
  for at, held in issues {
    pile = Pile.of_missed_nights(held.script, issues[4].script)
    expect rows_of(pile).map(row => row.is_starred) == expected_stars(pile)

    // It has the last sheet that went out for each page.
    var missed = Map<Label, Page>()
    for sheet in issues[at + 1..].flat_map(issued => issued.sheets) { missed[sheet.label] = sheet }
    expect pile.sheets == missed.values().sorted_by(sheet => sheet.label)
  }
}

test "however the words repeat, a catch-up misses no change, and only goes forward" (
  nights: [Night; 5],
  vocabulary: Vocabulary,
  max_height: Height,
) {
  issues = writers_shoot(nights, vocabulary, max_height)
  for at in 1..issues.size {
    (first, previous, current) = (issues[0].script, issues[at].previous, issues[at].script)
    expect has_stretches_in_order(Pile.of_missed_nights(first, current))
    expect Pile.of_missed_nights(previous, current) == Pile.of_issue(issues[at])
    if current != first {
      expect Pile.of_missed_nights(current, first) fails NotAnEarlierIssue {}
    }
  }
}
