// Made-up scripts and rewrites for the generated tests.
import ./script { Paragraph }

pub type WordCount = Int where 1 <= it <= 40

pub type Block =
  | heading
  | action(WordCount)
  | speech(WordCount)
  | directed_speech(WordCount, WordCount)

// Blocks that are given different ids have no spoken or action word in common.
pub fn Block.paragraphs(self, id: Int) -> List<Paragraph> {
  speaker = Paragraph { kind: :speaker, text: if id % 2 == 0 { "AYŞE" } else { "ALİ" } }
  direction = Paragraph { kind: :direction, text: "(kapıya dönerek, çok alçak bir sesle)" }
  match self {
    :heading => [Paragraph { kind: :heading, text: "{id} İÇ. KONAK - GECE" }]
    :action(count) => [Paragraph { kind: :action, text: words("ışık{id}", count) }]
    :speech(count) => [speaker, Paragraph { kind: :speech, text: words("söz{id}", count) }]
    :directed_speech(first, second) => [
      speaker,
      direction,
      Paragraph { kind: :speech, text: words("söz{id}", first) },
      direction,
      Paragraph { kind: :speech, text: words("ek{id}", second) },
    ]
  }
}

fn words(stem: Str, count: Size) -> Text { List.filled_by(count, at => "{stem}.{at}").join(" ") }

// The paragraphs of each block of a script that opens with a heading, and whose blocks all differ.
pub fn blocks_of(blocks: [Block]) -> List<List<Paragraph>> {
  [Block.heading.paragraphs(1)] + List.filled_by(blocks.size, at => blocks[at].paragraphs(at + 2))
}

pub fn script_of(blocks: [Block]) -> List<Paragraph> { blocks_of(blocks).flatten() }

pub type Height = Int where 5 <= it <= 20
pub type Opening = List<Block> where it.size <= 20
pub type Night = List<Edit> where it.size <= 6

pub type Edit =
  | add(place: u8, Block)
  | cut(place: u8, count: u8)
  | rewrite(place: u8, Block)
  | add_first_word(place: u8)
  | add_last_word(place: u8)
  | move(from: u8, to: u8)

// The first block, which is a heading, is left alone. `id` hasn't been used before.
pub fn apply(change: Edit, edit blocks: List<List<Paragraph>>, id: Int) {
  if change is :add(place, block) {
    return blocks.insert(1 + place % blocks.size, block.paragraphs(id))
  }

  count = blocks.size - 1
  if count == 0 { return }

  match change {
    :add(_, _) => {}
    :cut(place, more) =>
      blocks.remove_range(1 + place % count, min(2 + place % count + more % 4, blocks.size))
    :rewrite(place, block) => blocks[1 + place % count] = block.paragraphs(id)
    :add_first_word(place) => {
      edit paragraph = blocks[1 + place % count].last() else return
      if paragraph.kind is not :heading { paragraph.text = "yeni{id} {paragraph.text}" }
    }
    :add_last_word(place) => {
      edit paragraph = blocks[1 + place % count].last() else return
      paragraph.text.add(" yeni{id}")
    }
    :move(from, to) => {
      block = blocks.remove(1 + from % count)
      blocks.insert(1 + to % count, block)
    }
  }
}
