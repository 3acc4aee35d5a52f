// Reads a draft: the plain text in which the writers hand in the script. README.md describes it.
import unicode
import ./script { Kind, Paragraph }
import ./trimming { trimmed }

pub table Problem | message: Str {
  not_utf8        | "it isn't UTF-8"
  unprintable     | "it has a tab or another character that can't be printed"
  no_scenes       | "there are no scenes"
  outside_scene   | "there's text before the first scene heading"
  no_scene_number | "a heading starts with its scene's number, as in # 12 INT. KITCHEN"
  repeated_scene  | "an earlier scene has this number"
  no_text         | "there's nothing after the mark"
  no_speech       | "this speaker says nothing"
}

pub data Mistake { line_number: Int, problem: Problem }

type Reader {
  paragraphs: List<Paragraph> = [],
  scene_numbers: Set<Text> = Set(),
  is_in_speech: Bool = false,
  silent_speaker_line: Int? = none,  // where the last name is, until its first spoken line
}

pub fn parse(file: [u8]) -> List<Paragraph> {
  var reader = Reader {}, line_number = 0
  for bytes in file.split('\n') {
    line_number += 1
    line = bytes.utf8() else fail Mistake { line_number, problem: :not_utf8 }

    // Editors differ in whether ş is one character or two, and that's no reason to reissue a page.
    reader.add_line(unicode.nfc(trimmed(line)), line_number)
  }

  reader.end_speech()
  if reader.paragraphs.is_empty() { fail Mistake { line_number: 1, problem: :no_scenes } }
  reader.paragraphs
}

fn Reader.add_line(edit self, line: Str, line_number: Int) {
  if line.is_empty() { return @end_speech() }
  paragraph = classify(line, @is_in_speech)
  if paragraph.kind.opens_block { @end_speech() }
  if @problem_with(paragraph) is some(problem) { fail Mistake { line_number, problem } }

  if paragraph.scene_number() is some(number) { @scene_numbers.add(number) }
  if paragraph.kind is :speech { @silent_speaker_line = none }
  if paragraph.kind is :speaker {
    @is_in_speech = true
    @silent_speaker_line = line_number
  }

  @paragraphs.push(paragraph)
}

fn Reader.end_speech(edit self) {
  if @silent_speaker_line is some(line_number) { fail Mistake { line_number, problem: :no_speech } }
  @is_in_speech = false
}

fn classify(line: Str, is_in_speech: Bool) -> Paragraph {
  plain: Kind = if is_in_speech { :speech } else { :action }
  match line[0] {
    '#' => Paragraph { kind: :heading, text: trimmed(line[1..]) }
    '@' => Paragraph { kind: :speaker, text: trimmed(line[1..]) }
    '\\' => Paragraph { kind: plain, text: trimmed(line[1..]) }
    '(' if is_in_speech and is_in_parentheses(line) => Paragraph { kind: :direction, text: line }
    else => Paragraph { kind: plain, text: line }
  }
}

// "(a (b))" and "(a) (b)" are, but "(a) b (c)" has a word to say.
fn is_in_parentheses(line: Str) -> Bool {
  var depth = 0
  for char in line.chars {
    match char {
      '(' => depth += 1
      ')' => depth = max(depth - 1, 0)
      else => if depth == 0 and not char.is_space() { return false }
    }
  }

  line.ends_with(")")
}

fn Reader.problem_with(self, paragraph: Paragraph) -> Problem? {
  if paragraph.text.is_empty() { return :no_text }
  if paragraph.text.chars.any(char => char.is_unsafe_to_print()) { return :unprintable }

  if paragraph.scene_number() is some(number) {
    if not paragraph.text[0].is_digit() { return :no_scene_number }
    if @scene_numbers.has(number) { return :repeated_scene }
  } else if @paragraphs.is_empty() {
    return :outside_scene
  }

  none
}
