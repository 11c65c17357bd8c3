// Writes texts and cuts them at random, as each kind of tokenizer might. It remembers where every
// byte went, so that a test knows the right answer without the package's help.

import random { Rng }
import tokalign { Markup, Span }

// Each row has ways to write one thing.
const spellings: List<List<Text>> = [
  ["a", "Ａ", "á"],
  ["e", "é", "É"],
  ["s"],
  ["ß", "sS", "ẞ"],
  ["ﬁ", "fi"],
  ["한", "\u{1112}\u{1161}\u{11ab}", "하\u{11ab}"],
  ["하"],
  ["😀"],
  ["😁"],
  ["("],
  [" ", "\u{a0}"],
]

// What's left of a character when case, accents and typography are ignored.
pub fn plain_form(char: Char) -> Text {
  match char {
    'Ａ' | 'á' => "a"
    'é' | 'É' => "e"
    'S' => "s"
    'ß' | 'ẞ' => "ss"
    'ﬁ' => "fi"
    '한' => "\u{1112}\u{1161}\u{11ab}"
    '하' => "\u{1112}\u{1161}"
    '\u{a0}' => " "
    else => "{char}"
  }
}

// A text that isn't yet spelled, as rows of `spellings`.
pub fn draft(edit rng: Rng, size: Size) -> List<Size> {
  List.filled_by(size, _ => Size(rng.below(spellings.size)))
}

pub fn spelled(edit rng: Rng, rows: [Size]) -> Text {
  rows.map(row => copy spellings[row][rng.below(spellings[row].size)]).join("")
}

pub type Tokenizer = plain | word_piece | treebank | sentence_piece | byte_level

pub fn Tokenizer.markup(self) -> Markup {
  match self {
    :plain => Markup {}
    :word_piece => Markup.word_piece()
    :treebank => Markup.treebank()
    :sentence_piece => Markup.sentence_piece()
    :byte_level => Markup.byte_level()
  }
}

// The byte at `offset` in a character. `letters` is where that character is in the plain text,
// and is empty if it's ignored.
pub data Byte { token: Int, char: Char, offset: Int, letters: Span }

pub data Tokenized { tokens: List<Text>, bytes: List<Byte> }

pub fn Tokenizer.cut(self, edit rng: Rng, text: Str, ignored: Str = "") -> Tokenized {
  var pieces = List<List<u8>>(), bytes = List<Byte>(), letter_count = 0, was_fallback = false
  has_specials = self is not :plain | :treebank
  if has_specials { pieces.push([]) }
  for char in text.chars {
    size = if plain_form(char) == ignored { 0 } else { plain_form(char).char_count() }
    letters = Span { start: letter_count, end: letter_count + size }
    letter_count = letters.end
    is_fallback = self == :sentence_piece and rng.below(3) > 0
    for offset, byte in "{char}".bytes {
      may_cut = offset == 0 or self == :byte_level
      if bytes.is_empty() or is_fallback or was_fallback or (may_cut and rng.below(2) == 0) {
        pieces.push([])
      }

      pieces[pieces.size - 1].push(byte)
      bytes.push(Byte { token: pieces.size - 1, char, offset, letters })
      was_fallback = is_fallback
    }
  }

  if has_specials { pieces.push([]) }
  Tokenized { tokens: pieces.map(piece => @written(piece)), bytes }
}

const byte_chars = alphabet()

fn Tokenizer.written(self, piece: [u8]) -> Text {
  if piece.is_empty() {
    return if self == :word_piece { "[SEP]" } else { "<s>" }
  }

  if self == :byte_level { return piece.map(byte => "{byte_chars[byte]}").join("") }
  text = piece.utf8() else return "<0x{Int(piece[0]).hex(2)}>"
  match self {
    :word_piece => "##{text}"
    :treebank if text == "(" => "-LRB-"
    :sentence_piece => text.replace(" ", "▁")
    else => text
  }
}

// GPT-2's table, built as its own encoder builds it.
pub fn alphabet() -> List<Char> {
  var chars = List<Char>(), next: u32 = 256
  for byte in 0..256 {
    is_printable = 33 <= byte <= 126 or 161 <= byte <= 172 or 174 <= byte <= 255
    chars.push(Char.of(if is_printable { u32(byte) } else { next }) else '?')
    if not is_printable { next += 1 }
  }

  chars
}

// The plain text of these tokens. If they have only some bytes of a character, it names those.
pub fn Tokenized.text_of(self, tokens: Span, ignored: Str) -> Text {
  var text = ""
  for at, byte in @bytes {
    if not tokens.has(byte.token) or plain_form(byte.char) == ignored { continue }
    whole = @bytes[at - byte.offset..][..byte.char.utf8_size()]
    if not whole.all(other => tokens.has(other.token)) {
      text.add("<{byte.char}{byte.offset}>")
    } else if byte.offset == 0 {
      text.add(plain_form(byte.char))
    }
  }

  text
}
