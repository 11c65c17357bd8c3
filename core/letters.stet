// Turns a list of tokens into letters, which are the characters that remain once the rules have
// been applied. Each remembers the token that it came from.

import unicode
import ./rules { Markup, Rules }

pub data Letters { codes: List<u32> = [], tokens: List<Size> = [] }

pub fn letters_of(tokens: [Text], markup: Markup, rules: Rules) -> Letters {
  var letters = Letters {}
  for index, token in tokens {
    for char in normalized(without_markup(token, markup), rules).chars {
      letters.codes.push(u32(Int(char)))
      letters.tokens.push(index)
    }
  }

  letters
}

// Whether the place just before the letter at `at` is in the middle of a token.
pub fn Letters.is_inside_token(self, at: Int) -> Bool {
  0 < at < @tokens.size and @tokens[at - 1] == @tokens[at]
}

fn without_markup(token: Str, markup: Markup) -> Text {
  if markup.special_tokens.any(special => special == token) { return "" }
  if markup.spellings.get(token) is some(spelling) { return spelling }

  rest = token[longest(markup.prefixes, mark => token.starts_with(mark))..]
  core = rest[..rest.size - longest(markup.suffixes, mark => rest.ends_with(mark))]
  if markup.space_mark is some(mark) { core.replace("{mark}", " ") } else { core }
}

// Returns the size of the longest mark that fits, or 0 if none does.
fn longest(marks: [Text], fits: fn(Str) -> Bool) -> Size {
  var size: Size = 0
  for mark in marks {
    if mark.size > size and fits(mark) { size = mark.size }
  }

  size
}

// The text is always decomposed, since é and e with a combining accent are the same text.
fn normalized(text: Str, rules: Rules) -> Text {
  // These go first, or ignoring ™ would mean ignoring every t and m.
  var form: Text = text
  for char in rules.ignored_chars.chars { form = form.replace("{char}", "") }
  form = decomposed(form, rules)

  // Decomposing can uncover a capital, as in ™, and folding can leave a composed character.
  if rules.ignore_case { form = decomposed(unicode.fold_full(form), rules) }

  var kept = ""
  for char in form.chars {
    if is_ignored(char, rules) { continue }
    kept.push_char(if rules.ignore_typography { straightened(char) } else { char })
  }

  kept
}

fn decomposed(text: Str, rules: Rules) -> Text {
  if rules.ignore_typography { unicode.nfkd(text) } else { unicode.nfd(text) }
}

fn is_ignored(char: Char, rules: Rules) -> Bool {
  category = unicode.category(char)
  is_blank = char.is_space() or category == :control or unicode.is_default_ignorable(char)
  (rules.ignore_spaces and is_blank)
    or (rules.ignore_accents and category == :nonspacing_mark)
    or (rules.ignore_punctuation and category.label.starts_with("P"))
}

fn straightened(char: Char) -> Char {
  match char {
    '‘' | '’' | '‚' | '‛' => '\''
    '“' | '”' | '„' | '\u{201f}' => '"'
    else => char
  }
}
