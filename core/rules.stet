// What the caller can say about the differences between two token lists.

import ./encodings { Encoding }

// The first fields apply to both lists alike. The last two describe each list's own markup.
pub data Rules {
  ignore_case: Bool = true,
  // Nonspacing marks, but not the vowel signs, viramas and other marks of U+0900 to U+109F
  // (Devanagari to Myanmar, with Thai) and U+1780 to U+17FF (Khmer), which are letters.
  ignore_accents: Bool = true,
  // Every nonspacing mark, whatever `ignore_accents` says. An uncased BERT strips them all.
  ignore_marks: Bool = false,
  // White space, control characters and invisible ones, such as a soft hyphen.
  ignore_spaces: Bool = true,
  // Ligatures, full-width letters and other compatibility forms, and curly against straight quotes.
  ignore_typography: Bool = true,
  ignore_punctuation: Bool = false,
  // Any other characters to leave out, exactly as they're written.
  ignored_chars: Text = "",
  source: Markup = Markup {},
  target: Markup = Markup {},
}

// What one tokenizer adds to the text. Each is compared with the token exactly as it's written.
pub data Markup {
  // Marks at a token's start or end. The longest that fits is removed, once.
  prefixes: List<Text> = [],
  suffixes: List<Text> = [],
  // A character that's written in place of a space.
  space_mark: Char? = none,
  // Whole tokens that stand for no text, such as [CLS].
  special_tokens: List<Text> = [],
  // Whole tokens that stand for some text without saying which, such as [UNK].
  unknown_tokens: List<Text> = [],
  // Whole tokens that stand for other text, such as -LRB- for an opening parenthesis.
  spellings: Map<Text, Text> = Map(),
  encoding: Encoding = :plain,
}

// BERT and its relatives.
pub fn Markup.word_piece() -> Markup {
  Markup {
    prefixes: ["##"],
    special_tokens: ["[CLS]", "[SEP]", "[PAD]"],
    unknown_tokens: ["[UNK]", "[MASK]"],
  }
}

// T5, XLM-R, Llama 2 and others that use SentencePiece.
pub fn Markup.sentence_piece() -> Markup {
  Markup {
    space_mark: '▁',
    special_tokens: ["<s>", "</s>", "<pad>"],
    unknown_tokens: ["<unk>", "<mask>"],
    encoding: :byte_fallback,
  }
}

// GPT-2, RoBERTa and others that use byte-level BPE.
pub fn Markup.byte_level() -> Markup {
  Markup {
    special_tokens: ["<|endoftext|>", "<s>", "</s>", "<pad>"],
    unknown_tokens: ["<unk>", "<mask>"],
    encoding: :byte_level,
  }
}

// The Penn Treebank, and tools that follow it.
pub fn Markup.treebank() -> Markup {
  brackets: List<(Text, Text)> = [
    ("-LRB-", "("),
    ("-RRB-", ")"),
    ("-LSB-", "["),
    ("-RSB-", "]"),
    ("-LCB-", "\{"),
    ("-RCB-", "}"),
  ]

  Markup { spellings: Map.of_pairs(brackets + [("``", "\""), ("''", "\""), ("`", "'")]) }
}
