// Made-up scripts for the generated tests.
import ./script { Paragraph }

pub type WordCount = Int where 1 <= it <= 40

pub type Block =
  | heading
  | action(WordCount)
  | speech(WordCount)
  | directed_speech(WordCount, WordCount)

// Blocks that are given different ids have no spoken or action word in common.
pub fn Block.paragraphs(self, id: Int) -> List<Paragraph> {
  speaker = Paragraph { kind: :speaker, text: if id % 2 == 0 { "AYŞE" } else { "ALİ" } }
  direction = Paragraph { kind: :direction, text: "(kapıya dönerek, çok alçak bir sesle)" }
  match self {
    :heading => [Paragraph { kind: :heading, text: "{id} İÇ. KONAK - GECE" }]
    :action(count) => [Paragraph { kind: :action, text: words("ışık{id}", count) }]
    :speech(count) => [speaker, Paragraph { kind: :speech, text: words("söz{id}", count) }]
    :directed_speech(first, second) => [
      speaker,
      direction,
      Paragraph { kind: :speech, text: words("söz{id}", first) },
      direction,
      Paragraph { kind: :speech, text: words("ek{id}", second) },
    ]
  }
}

fn words(stem: Str, count: Size) -> Text { List.filled_by(count, at => "{stem}.{at}").join(" ") }

// A script that opens with a heading, and whose blocks are all different.
pub fn script_of(blocks: [Block]) -> List<Paragraph> {
  var paragraphs = Block.heading.paragraphs(1)
  for index, block in blocks { paragraphs.append(block.paragraphs(index + 2)) }
  paragraphs
}
