fn parsed(draft: Str) -> List<Text> {
  parse(draft).map(paragraph => "{paragraph.kind.code} {paragraph.text}")
}

test "each kind of paragraph is read by its mark" {
  draft = """
    # 12A İÇ. KAHVEHANE - GECE
    Yağmur  yağar.

    @AYŞE
    (fısıldar)
    Nerede kaldın?
    (es) Söyle (lütfen)
    @ALİ
    Yolda.

    (Kapı kapanır)
    """

  expect parsed(draft) == [
    "H 12A İÇ. KAHVEHANE - GECE",
    "A Yağmur  yağar.",
    "N AYŞE",
    "D (fısıldar)",
    "S Nerede kaldın?",
    "S (es) Söyle (lütfen)",
    "N ALİ",
    "S Yolda.",
    "A (Kapı kapanır)",
  ]
}

test "a backslash makes a line plain text" {
  expect parsed("#1\n\\#etiket\n@A\n\\@b\n\\(c)") == ["H 1", "A #etiket", "N A", "S @b", "S (c)"]
}

test "a direction's parentheses needn't balance" {
  direction = each("(gülerek :))", "(a (b)")
  expect parsed("#1\n@A\n{direction}\n(a b")[2..] == ["D {direction}", "S (a b"]
}

type Depth = Int where 0 <= it <= 3
type Depths = List<Depth> where 1 <= it.size <= 6

// A line with a word at each of these depths of parentheses.
fn nested_line(depths: [Depth], gap: Str) -> Text {
  var line = "", open = 0
  for depth in depths {
    line.add("{")".repeat(max(open - depth, 0))}{gap}{"(".repeat(max(depth - open, 0))}söz")
    open = depth
  }

  line + ")".repeat(open)
}

test "a line of a speech is spoken only if it has a word outside its parentheses" (
  first: Depths,
  second: Depths?,
) {
  drawn: List<Depths> = if second is some(depths) { [first, depths] } else { [first] }
  gap = each(" ", "")
  line = drawn.map(depths => nested_line(depths, gap)).join(gap)
  is_spoken = drawn.any(depths => depths.has(0))
  expect parse("#1\n@A\n{line}\nx")[2].kind == if is_spoken { :speech } else { :direction }
}

test "another editor's way of saving makes no difference" {
  expect parsed("\u{feff}# 1 DIS\u{327}\r\n\r\n\tx\u{a0} \r\n") == parsed("# 1 DIŞ\nx")
}

test "files that each begin with a byte-order mark can be joined into a draft" {
  expect parsed("\u{feff}# 1 EV\na\n\u{feff}# 2 YOL\nb\n") == ["H 1 EV", "A a", "H 2 YOL", "A b"]
}

test "what can't be seen at the ends of a line doesn't change how a draft is read" {
  lines: List<Text> = ["# 1 EV", "a", "@A", "(es)", "b", "\\(c)", "", "d", "#2"]
  unseen = each("\u{feff}", "\u{200b}", "\u{200d}", "\u{200e}", "\u{2060}", "\u{ad}", " \u{200b} ")
  at = each(0..lines.size)
  line = each("{unseen}{lines[at]}", "{lines[at]}{unseen}")
  expect parsed((lines[..at] + [line] + lines[at + 1..]).join("\n")) == parsed(lines.join("\n"))
}

test "an emoji at the end of a line keeps its form" {
  emoji =
    each("\u{2764}\u{fe0f}", "\u{1f3f4}\u{e0067}\u{e0062}\u{e0073}\u{e0063}\u{e0074}\u{e007f}")
  expect parsed("#1\n{emoji}") == ["H 1", "A {emoji}"]
}

test "each mistake is reported with its line" {
  expect parse(concat(["#1\n", [0xfe]])) fails Mistake { line_number: 2, problem: :not_utf8 }
  expect parse("#1\na\tb") fails Mistake { line_number: 2, problem: :unprintable }
  expect parse("#1\na\x0cb") fails Mistake { line_number: 2, problem: :unprintable }
  expect parse("\n\n") fails Mistake { line_number: 1, problem: :no_scenes }
  expect parse("\nx\n#1") fails Mistake { line_number: 2, problem: :outside_scene }
  expect parse("# İÇ. EV") fails Mistake { line_number: 1, problem: :no_scene_number }
  expect parse("#1 a\n#2\n#1 b") fails Mistake { line_number: 3, problem: :repeated_scene }
  expect parse("#1.İÇ\n#1.DIŞ") fails Mistake { line_number: 2, problem: :repeated_scene }
  expect parse("#1\n{each("#", "@", "\\")}") fails Mistake { line_number: 2, problem: :no_text }
}

test "a name needs a spoken line" {
  after_name = each("", "\n(es)", "\n\nx", "\n@B\nx", "\n#2")
  expect parse("#1\n@A{after_name}") fails Mistake { line_number: 2, problem: :no_speech }
}

test "any text is read or refused, and never panics" (text: Text) {
  paragraphs = parse("#1\n{text}") catch _ { return }
  expect paragraphs.all(paragraph => not paragraph.text.is_empty())
}
