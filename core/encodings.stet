// Reads the tokens of tokenizers that work on bytes.

// How a tokenizer writes a token's bytes.
pub type Encoding =
  // A token is text.
  | plain
  // A token is text, or one byte, written as in <0xE2>. SentencePiece does this.
  | byte_fallback
  // Each character stands for a byte, so that Ġ is a space and Ã© is é. GPT-2 does this.
  | byte_level

// A token that was added to the vocabulary by hand may have any character, and is then all text.
pub fn Encoding.of_token(self, token: Str) -> Encoding {
  if self == :byte_level and token.chars.any(char => byte_for(char) is none) {
    :plain
  } else {
    self
  }
}

// The bytes needn't be whole characters.
pub fn Encoding.add_bytes(self, edit out: List<u8>, token: Str) {
  match self {
    :plain => out.extend(token)
    :byte_fallback => if fallback_byte(token) is some(byte) {
      out.push(byte)
    } else {
      out.extend(token)
    }
    :byte_level => for char in token.chars {
      // A space that was put in for the space mark stands for itself.
      if byte_for(char) is some(byte) { out.push(byte) } else { out.extend("{char}") }
    }
  }
}

fn fallback_byte(token: Str) -> u8? {
  digits = try (try token.strip_prefix("<0x")).strip_suffix(">")
  if digits.size == 2 { u8.of(try digits.parse_digits(16)) } else { none }
}

// Latin-1's printable characters stand for themselves. The other 68 bytes are numbered from U+0100.
fn byte_for(char: Char) -> u8? {
  code = Int(char)
  match code {
    33..=126 | 161..=172 | 174..=255 => u8(code)
    256..=288 => u8(code - 256)
    289..=322 => u8(code - 289 + 127)
    323 => u8(173)
    else => none
  }
}
