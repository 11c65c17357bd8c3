// Turns a list of tokens into letters, which are the characters that remain once the rules have
// been applied. Each remembers the token that it came from.

import unicode
import ./rules { Markup, Rules }
import ./span { Span, from_first_to_last, overlaps, single }

// A letter's owners are one token, unless a tokenizer that works on bytes has cut its character.
pub data Letters {
  codes: List<u32> = [],
  owners: List<Span> = [],
  // By the place of each one's first letter.
  cut_chars: Map<Size, CutChar> = Map(),
}

// A character whose bytes are in several tokens. It may make several letters, as a Korean syllable
// does, and each of those is owned by all of its tokens.
pub data CutChar { char: Char, letter_count: Size, byte_owners: List<Size> }

// A letter's code is its code point. A byte that's no part of a character has this added to it.
const first_stray_byte: u32 = 0x11_0000

// An unknown token is one letter, with this code.
pub const unknown: u32 = 0x11_0100

// Each letter is owned by at least one of the list's tokens, and a cut one by those of its bytes.
pub spec fn are_owned(letters: Letters, token_count: Int) -> Bool {
  letters.owners.size == letters.codes.size
    and (every owners in letters.owners { 0 <= owners.start < owners.end <= token_count })
    and every at, cut in letters.cut_chars {
      cut.byte_owners.size > 0 and letters.owners.get(at) == from_first_to_last(cut.byte_owners)
    }
}

// The letters are in the order of their tokens.
pub spec fn are_rising(owners: [Span]) -> Bool {
  every j in 0..owners.size {
    every i in 0..j {
      owners[i].start <= owners[j].start and owners[i].end <= owners[j].end
    }
  }
}

// No token has both this letter and the one before it.
pub spec fn starts_token(letters: Letters, at: Int) -> Bool {
  0 < at < letters.owners.size and letters.owners[at - 1].end <= letters.owners[at].start
}

// The letters that these tokens have, or have some bytes of.
pub spec fn text_of(letters: Letters, tokens: Span) -> [u32] {
  text_before(letters, tokens, letters.codes.size)
}

pub spec fn text_before(letters: Letters, tokens: Span, end: Int) -> [u32] {
  decreases end

  code = letters.codes.get(end - 1) else return []
  is_theirs = letters.owners.get(end - 1) is some(owners) and overlaps(owners, tokens)
  text_before(letters, tokens, end - 1) + if is_theirs { [code] } else { [] }
}

// Unicode has a standard order for the marks on one letter, but a text needn't follow it.
pub type MarkOrder = standard | as_written

// Returns the source's letters and the target's.
pub fn letters_of_both(source: [Text], target: [Text], rules: Rules) -> (Letters, Letters) {
  claim are_owned(result.0, source.size) and are_owned(result.1, target.size)
  claim are_rising(result.0.owners) and are_rising(result.1.owners)

  standard = (letters_of(source, rules.source, rules), letters_of(target, rules.target, rules))
  if not may_differ_only_in_order(standard.0.codes, standard.1.codes) { return standard }

  // Marks are only put in order within a token, so that alone can make two cuts of one text differ.
  written = (
    letters_of(source, rules.source, rules, :as_written),
    letters_of(target, rules.target, rules, :as_written),
  )
  if written.0.codes == written.1.codes { written } else { standard }
}

fn may_differ_only_in_order(first: [u32], second: [u32]) -> Bool {
  first != second and first.sum(code => Int(code)) == second.sum(code => Int(code))
}

pub fn letters_of(
  tokens: [Text],
  markup: Markup,
  rules: Rules,
  marks: MarkOrder = :standard,
) -> Letters {
  claim are_owned(result, tokens.size) and are_rising(result.owners)

  var bytes = List<u8>(), ends = List<Size>()
  for token in tokens {
    add_token_bytes(edit bytes, token, markup)
    ends.push(bytes.size)
  }

  var letters = Letters {}, at = 0
  for token, end in ends {
    invariant has_reached(letters.owners, ends, token, at)

    own = single(token)
    while at < end {
      invariant are_owned(letters, tokens.size) and are_rising(letters.owners)
      invariant has_reached(letters.owners, ends, token, at)
      decreases bytes.size - at

      whole = whole_chars(bytes[at..end])
      if not whole.is_empty() {
        match marks {
          :standard => letters.add_text(normalized(whole, rules), own)
          :as_written => letters.add_text(normalized_singly(whole, rules), own)
        }

        at += whole.size
      } else if bytes.decode_char(at) is some((char, size)) {
        letters.add_cut_char(
          char,
          owners_of(Span { start: at, end: at + size }, ends, token),
          rules,
        )
        at += size
      } else {
        is_unknown = markup.unknown_tokens.has(tokens[token])
        letters.add(if is_unknown { unknown } else { first_stray_byte + u32(bytes[at]) }, own)
        at += 1
      }
    }
  }

  letters
}

// No letter begins after `token`, and one only runs past it if the tokens between have been read.
spec fn has_reached(all_owners: [Span], ends: [Size], token: Int, at: Int) -> Bool {
  every owners in all_owners {
    owners.start <= token
      and every passed in token..min(owners.end - 1, ends.size) { passed < 0 or ends[passed] <= at }
  }
}

// Whether the place just before the letter at `at` is in the middle of a token.
pub fn Letters.is_inside_token(self, at: Int) -> Bool {
  0 < at < @owners.size and @owners[at - 1].end > @owners[at].start
}

// How many of the span's two edges are in the middle of a token.
pub fn Letters.cuts_at(self, letters: Span) -> Int {
  Int(@is_inside_token(letters.start)) + Int(@is_inside_token(letters.end))
}

// How many of these letters aren't unknown tokens.
pub fn Letters.known_in(self, letters: Span) -> Size {
  @codes_in(letters).count(code => code != unknown)
}

// The place after each token's last letter. Tokens that share a character count as one.
pub fn Letters.token_ends(self) -> List<Size> {
  var ends = List<Size>()
  for at in 1..=@codes.size {
    if not @is_inside_token(at) { ends.push(at) }
  }

  ends
}

pub fn Letters.codes_in(self, letters: Span) -> [u32] { @codes[letters.start..letters.end] }

// The tokens that own these letters. Tokens that share a character come as one span.
pub fn Letters.tokens_in(self, letters: Span) -> List<Span> {
  var tokens = List<Span>()
  for at in letters.start..letters.end {
    if @is_inside_token(at) and edit tokens.last() is some(last) {
      last.end = @owners[at].end
    } else {
      tokens.push(@owners[at])
    }
  }

  tokens
}

fn Letters.add(edit self, code: u32, owners: Span) {
  @codes.push(code)
  @owners.push(owners)
}

fn Letters.add_text(edit self, text: Str, owners: Span) {
  claim @owners.size - @codes.size == old @owners.size - old @codes.size
  claim @owners.starts_with(old @owners)
    and @owners[old @owners.size..].all(added => added == owners)
  claim identical(@cut_chars, old @cut_chars)

  for char in text.chars { @add(u32(Int(char)), owners) }
}

fn Letters.add_cut_char(edit self, char: Char, take byte_owners: List<Size>, rules: Rules) {
  first = @codes.size
  owners = from_first_to_last(byte_owners)
  @add_text(normalized("{char}", rules), owners)
  if @codes.size > first {
    @cut_chars[first] = CutChar { char, letter_count: @codes.size - first, byte_owners }
  }
}

// Returns the token that has each of these bytes, given that `from` has the first.
fn owners_of(bytes: Span, ends: [Size], from: Size) -> List<Size> {
  require bytes.start < bytes.end, from < ends.size
  claim result.size == bytes.size() and result[0] == from
  claim every owner in result { from <= owner < ends.size }
  claim every passed in from..result[result.size - 1] { ends[passed] < bytes.end }

  var owners = List.filled(1, from), owner = from
  for byte in bytes.start + 1..bytes.end {
    while ends[owner] <= byte { owner += 1 }
    owners.push(owner)
  }

  owners
}

// Returns the longest start of `bytes` that's text.
fn whole_chars(bytes: [u8]) -> Str {
  var end = 0
  while bytes.decode_char(end) is some((_, size)) { end += size }
  bytes[..end].utf8() else panic("whole characters are text")
}

fn add_token_bytes(edit bytes: List<u8>, token: Str, markup: Markup) {
  if markup.special_tokens.any(special => special == token) { return }

  // No character has this byte, so it keeps the token's place, and is never read as part of one.
  if markup.unknown_tokens.any(other => other == token) { return bytes.push(0xff) }
  if markup.spellings.get(token) is some(spelling) { return bytes.extend(spelling) }

  rest = token[longest(markup.prefixes, mark => token.starts_with(mark))..]
  core = rest[..rest.size - longest(markup.suffixes, mark => rest.ends_with(mark))]
  spaced: Text = if markup.space_mark is some(mark) { core.replace("{mark}", " ") } else { core }
  markup.encoding.of_token(core).add_bytes(edit bytes, spaced)
}

// Returns the size of the longest mark that fits, or 0 if none does.
fn longest(marks: [Text], fits: fn(Str) -> Bool) -> Size {
  var size: Size = 0
  for mark in marks {
    if mark.size > size and fits(mark) { size = mark.size }
  }

  size
}

// The text is always decomposed, since é and e with a combining accent are the same text.
fn normalized(text: Str, rules: Rules) -> Text {
  // These go first, or ignoring ™ would mean ignoring every t and m.
  var form: Text = text
  for char in rules.ignored_chars.chars { form = form.replace("{char}", "") }
  form = decomposed(form, rules)

  // The iota subscript is the one accent that folding would turn into a letter.
  if rules.ignore_accents or rules.ignore_marks { form = form.replace("\u{345}", "") }

  // Decomposing can uncover a capital, as in ™, and folding can leave a composed character.
  if rules.ignore_case { form = decomposed(unicode.fold_full(form), rules) }

  var kept = ""
  for char in form.chars {
    if is_ignored(char, rules) { continue }
    kept.push_char(if rules.ignore_typography { straightened(char) } else { char })
  }

  kept
}

fn normalized_singly(text: Str, rules: Rules) -> Text {
  text.char_list().map(char => normalized("{char}", rules)).join("")
}

fn decomposed(text: Str, rules: Rules) -> Text {
  if rules.ignore_typography { unicode.nfkd(text) } else { unicode.nfd(text) }
}

fn is_ignored(char: Char, rules: Rules) -> Bool {
  category = unicode.category(char)
  is_blank = char.is_space() or category == :control or unicode.is_default_ignorable(char)
  (rules.ignore_spaces and is_blank)
    or (category == :nonspacing_mark and is_ignored_mark(char, rules))
    or (rules.ignore_punctuation and category.label.starts_with("P"))
}

fn is_ignored_mark(mark: Char, rules: Rules) -> Bool {
  // From Devanagari to Myanmar, and in Khmer, a mark is a part of a word's spelling.
  is_letter = mark is '\u{900}'..='\u{109f}' | '\u{1780}'..='\u{17ff}'
  rules.ignore_marks or (rules.ignore_accents and not is_letter)
}

fn straightened(char: Char) -> Char {
  match char {
    '‘' | '’' | '‚' | '‛' => '\''
    '“' | '”' | '„' | '\u{201f}' => '"'
    else => char
  }
}
