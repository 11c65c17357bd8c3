const strict = Rules {
  ignore_case: false,
  ignore_accents: false,
  ignore_spaces: false,
  ignore_typography: false,
}

// The letters as text, with a bar wherever one token ends and the next begins.
fn spelled(tokens: [Text], markup: Markup = Markup {}, rules: Rules = Rules {}) -> Text {
  letters = letters_of(tokens, markup, rules)
  var text = ""
  for at, code in letters.codes {
    if at > 0 and not letters.is_inside_token(at) { text.add("|") }
    text.push_char(Char.of(code) else '?')
  }

  text
}

test "by default, case, accents, spaces and typography are ignored" {
  expect spelled(["Café", "New York", "STRAẞE", "İ", "ΟΔΟΣ"]) == "cafe|newyork|strasse|i|οδοσ"
  expect spelled(["ﬁn", "Ａ™", "don’t", "“", "co\u{ad}op\u{7}"]) == "fin|atm|don't|\"|coop"
}

test "each rule ignores only its own kind of difference" {
  tokens: List<Text> = ["É ﬁ’!"]
  expect spelled(tokens, rules: strict) == "E\u{301} ﬁ’!"
  expect spelled(tokens, rules: Rules { ..strict, ignore_case: true }) == "e\u{301} fi’!"
  expect spelled(tokens, rules: Rules { ..strict, ignore_accents: true }) == "E ﬁ’!"
  expect spelled(tokens, rules: Rules { ..strict, ignore_marks: true }) == "E ﬁ’!"
  expect spelled(tokens, rules: Rules { ..strict, ignore_spaces: true }) == "E\u{301}ﬁ’!"
  expect spelled(tokens, rules: Rules { ..strict, ignore_typography: true }) == "E\u{301} fi'!"
  expect spelled(tokens, rules: Rules { ..strict, ignore_punctuation: true }) == "E\u{301} ﬁ"
}

test "every curly quote is straightened" { expect spelled(["‘’‚‛", "“”„\u{201f}"]) == `''''|""""` }

test "a vowel sign isn't an accent, and a symbol isn't punctuation" {
  expect spelled(["का", "$1+2!"], rules: Rules { ignore_punctuation: true }) == "का|$1+2"
}

fn nonspacing_marks() -> List<Char> {
  ranges = unicode.category_ranges("Mn") else panic("Mn is a category")
  var marks = List<Char>()
  for range in ranges.chunks(2) {
    for code in range[0]..=range[1] { marks.push(Char.of(u32(code)) else '?') }
  }

  marks
}

test "from Devanagari to Myanmar and in Khmer a mark is a letter, and any other is an accent" {
  rules = Rules {
    ignore_case: each(true, false),
    ignore_spaces: each(true, false),
    ignore_typography: each(true, false),
  }

  keeping_accents = Rules { ..rules, ignore_accents: false }
  for mark in nonspacing_marks() {
    is_letter = 0x900 <= Int(mark) <= 0x109f or 0x1780 <= Int(mark) <= 0x17ff
    expect spelled(["a{mark}"], rules: rules)
      == if is_letter { spelled(["a{mark}"], rules: keeping_accents) } else { "a" }
  }
}

test "whatever else is ignored, no nonspacing mark is left when marks are" {
  rules = Rules {
    ignore_marks: true,
    ignore_accents: each(true, false),
    ignore_case: each(true, false),
    ignore_typography: each(true, false),
  }

  for mark in nonspacing_marks() { expect spelled(["a{mark}"], rules: rules) == "a" }
}

test "the other rules apply to vowel signs as to any letter" {
  expect spelled(["कुलू"], rules: Rules { ignored_chars: "\u{941}" }) == "कलू"
  expect spelled(["ក\u{17b4}"]) == "ក"  // That one is invisible.
  expect spelled(["น\u{e33}"]) == "น\u{e4d}\u{e32}"
}

test "ignoring marks takes those from the letters, and changes nothing else" (
  tokens: List<Text>,
  drawn: Rules,
) {
  all = tokens + ["नेहरू น้ำ Việt τῷ"]
  with_signs =
    letters_of(all, Markup {}, Rules { ..drawn, ignore_accents: true, ignore_marks: false })
  expect letters_of(all, Markup {}, Rules { ..drawn, ignore_marks: true }).codes
    == with_signs.codes.filter(code => unicode.category(Char.of(code) else '?') != :nonspacing_mark)
}

test "the ignored characters are taken as they're written" {
  expect spelled(["a-x_b", "X", "tm™"], rules: Rules { ignored_chars: "X-™" }) == "ax_b|tm"
}

test "ignoring an accented letter leaves the plain letter alone" {
  expect spelled(["née", "à"], rules: Rules { ..strict, ignored_chars: "é" }) == "ne|a\u{300}"
}

test "each letter knows its token, past those that have none" {
  expect letters_of(["ab", "", " ", "ß"], Markup {}, Rules {}).owners.map(span => span.start)
    == [0, 0, 3, 3]
}

test "the longest mark is removed, and only once" {
  markup = Markup { prefixes: ["#", "##", ""], suffixes: ["@@", "#"] }
  expect spelled(["##a", "####b", "c@@@@", "d##e", "#", "##"], markup) == "a|##b|c@@|d##e"
}

test "the ready-made markups" {
  expect spelled(["[CLS]", "play", "##ing", "###", "[cls]"], Markup.word_piece())
    == "play|ing|#|[cls]"
  expect spelled(["<s>", "▁a", "▁▁", "b"], Markup.sentence_piece(), strict) == " a|  |b"
  expect spelled(["-LRB-", "``", "x-LRB-", "''"], Markup.treebank()) == "(|\"|x-lrb-|\""
}

fn codes_of(words: Str, markup: Markup) -> List<u32> {
  letters_of(words.words().map(word => copy word), markup, strict).codes
}

test "each markup's special and unknown tokens, and every bracket" {
  expect codes_of("[CLS] [UNK] [MASK] [SEP] [PAD]", Markup.word_piece()) == [unknown, unknown]
  expect codes_of("<s> <unk> <mask> </s> <pad>", Markup.sentence_piece()) == [unknown, unknown]
  expect codes_of("<s> <unk> <mask> </s> <pad> <|endoftext|>", Markup.byte_level())
    == [unknown, unknown]
  expect spelled(["-RRB-", "-LSB-", "-RSB-", "-LCB-", "-RCB-", "`"], Markup.treebank())
    == ")|[|]|\{|}|'"
}
