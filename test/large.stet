// Aligns texts as long as a book, in the shapes that take the matcher's different paths. A search
// that had become quadratic would take hours on these.

import random
import tokalign { Alignment, Markup, Rules, Span, align }
import ../tests/lists { positions }

const word_count = 200_000

// Draws from 20,000 made-up words, some of which are far more common than others.
fn book(seed: u64) -> List<Text> {
  var rng = random.new(seed)
  stock = List.filled_by(20_000, _ => {
    var word = ""
    for _ in 0..2 + rng.below(7) { word.push(u8('a') + u8(rng.below(26))) }
    word
  })

  List.filled_by(word_count, _ => stock[rng.below(1 + rng.below(1 + rng.below(stock.size)))])
}

// Cuts each long word in two, in WordPiece's way.
fn pieces(words: [Text]) -> List<Text> {
  words.flat_map(word => if word.size > 5 {
    List.filled(1, copy word[..3]) + ["##{word[3..]}"]
  } else {
    List.filled(1, word)
  })
}

// Adds a digit to every nth word.
fn respelled(words: [Text], n: Int) -> List<Text> {
  List.filled_by(words.size, at => if at % n == 0 { "{words[at]}7" } else { words[at] })
}

fn timed(name: Str, source: [Text], target: [Text]) -> Alignment {
  start = Clock.monotonic()
  alignment = align(source, target, Rules { target: Markup.word_piece() })
  Console.print("{name}: {alignment.groups.size} groups in {(Clock.monotonic() - start).ms()} ms")
  alignment
}

data Mismatch { name: Text }

// Each of `size` words from `first` on has to be a group by itself.
fn check(name: Str, source: [Text], target: [Text], first: Int, size: Int) {
  groups = timed(name, source, target).groups
  expected = List.filled_by(size, at => Span { start: first + at, end: first + at + 1 })
  if groups.map(group => group.source) != expected { fail Mismatch { name } }
}

// Puts `others` in place of some of the words.
fn damaged(words: [Text], percent: Int, others: [Text]) -> List<Text> {
  var rng = random.new(4), list = List<Text>()
  for word in words {
    if rng.below(100) < percent { list.extend(others) } else { list.push(word) }
  }

  list
}

fn check_known_are_matched(name: Str, source: [Text], target: [Text]) {
  unmatched = timed(name, source, target).unmatched_target
  if unmatched.any(token => target[token] != "[MASK]") { fail Mismatch { name } }
}

// These take the path that matches a section again.
fn check_damaged(words: [Text]) {
  masked = damaged(words, 30, ["[MASK]"])
  check_known_are_matched("3 words in 10 masked", words, masked)
  check_known_are_matched("3 words in 10 left out", words, damaged(words, 30, []))
  check_known_are_matched("one token against masks", [words.join(" ")], masked[..word_count / 2])
  _ = timed("one word in 50 replaced", words, damaged(words, 2, ["12345"]))
}

// Every known token fits everywhere, so the list's ends have any number of places.
fn check_masks_in_one_repeated_word() {
  same = List<Text>.filled(word_count, "a")
  masked = damaged(same[..word_count / 2], 30, ["[MASK]"])
  check_known_are_matched("one word and masks", same, masked)
}

// The excerpt has an odd number of letters, so none of its many places is whole tokens.
fn check_excerpt_that_always_cuts() {
  (text, excerpt) = (List<Text>.filled(word_count, "aa"), List<Text>.filled(word_count - 1, "a"))
  check_known_are_matched("an excerpt that always cuts a token", text, excerpt)
}

// An anchor runs on through nearly all of the missing line, and has to be moved back.
fn check_long_line_cut_out() {
  lines = List.filled_by(5, at => "{"x".repeat(word_count)}{at}")
  if timed("a long line cut out", lines, lines[..2] + lines[3..]).unmatched_source != [2] {
    fail Mismatch { name: "a long line cut out" }
  }
}

// Both lists cut every character into bytes, and each byte has to keep its own label.
fn check_bytes() {
  syllables =
    List.filled_by(word_count / 3, at => "{Char.of(u32(0xac00 + at * at % 11_171)) else '?'}")
  bytes = syllables.join("").bytes.map(byte => "<0x{byte.hex(2)}>")
  rules = Rules { source: Markup.sentence_piece(), target: Markup.sentence_piece() }
  labels = positions(0, bytes.size)
  moved = align(bytes, bytes + ["7"], rules).move_labels(labels)
  if not labels.all(token => moved.labels[token] == :exact(token)) {
    fail Mismatch { name: "bytes" }
  }
}

// A long passage of unknown tokens can take the labels of a few words. Those of many words mustn't
// all go to every token, and are reported as lost.
fn check_unknowns(words: Size, lost: Size) {
  known = ["a"] + List<Text>.filled(words, "東京") + ["b"]
  unknown = ["a"] + List<Text>.filled(word_count / 2, "[UNK]") + ["b"]
  moved = timed("unknown tokens", known, unknown).move_labels(positions(0, known.size))
  if moved.lost.size != lost { fail Mismatch { name: "unknown tokens" } }
}

// Of a book's labels, `kept` have to reach a first piece. The rest are lost.
fn check_first_pieces(name: Str, source: [Text], target: [Text], kept: Size) {
  alignment = align(source, target, Rules { target: Markup.word_piece() })
  labels = positions(0, source.size)
  start = Clock.monotonic()
  moved = alignment.move_labels(labels, :first_pieces)
  Console.print("{name}: first pieces labelled in {(Clock.monotonic() - start).ms()} ms")
  if moved.labels.filter_map(got => got.label()) != labels[..kept]
      or moved.misfits() != []
      or moved.lost.map(token => Int(token)) != labels[kept..] {
    fail Mismatch { name: "{name}: first pieces" }
  }
}

fn main() {
  words = book(1)
  check("the same text", words, pieces(words), 0, word_count)
  check("one word in 50 respelled", words, pieces(respelled(words, 50)), 0, word_count)
  check("every word respelled", words, pieces(respelled(words, 1)), 0, word_count)
  check("an excerpt", words, pieces(words[word_count / 2..][..400]), word_count / 2, 400)
  check("a short excerpt", words, pieces(words[word_count / 2..][..20]), word_count / 2, 20)

  chant = words[..7].repeat(word_count / 7)
  check("a repeated line", chant, pieces(respelled(chant, 50)), 0, chant.size)

  // Four lines in any order, so that only a long series of them is rare.
  var rng = random.new(3)
  log = List
    .filled_by(word_count / 8, _ => rng.below(4))
    .flat_map(line => copy words[8 * line..][..8])
  check(
    "an excerpt of a log",
    log,
    pieces(respelled(log[word_count / 2..][..2001], 500)),
    word_count / 2,
    2001,
  )
  check("a log", log, pieces(respelled(log, 500)), 0, word_count)

  check_damaged(words)
  check_masks_in_one_repeated_word()
  check_excerpt_that_always_cuts()
  check_long_line_cut_out()
  _ = timed("unrelated texts", words, book(2))
  check("nothing in common", words, List<Text>.filled(word_count, "12345"), 0, 0)

  // Moving things has to be quick too.
  alignment = timed("one token against its words", [words.join(" ")], words)
  if alignment.move_labels([1]).misfits() != [] { fail Mismatch { name: "labels" } }
  tags = List<Text>.filled(word_count, "B-X")
  if align(words, [words.join(" ")]).move_tags(tags, :widen).misfits.size != word_count {
    fail Mismatch { name: "tags" }
  }

  check_first_pieces("the same text", words, pieces(words), kept: word_count)
  check_first_pieces("one token against its words", [words.join(" ")], words, kept: 1)

  // Each word starts in a later piece of the one before.
  (pairs, astride) = (List<Text>.filled(word_count, "ab"), List<Text>.filled(word_count - 1, "ba"))
  check_first_pieces("every token astride two words", pairs, ["a"] + astride + ["b"], kept: 1)

  check_bytes()
  check_unknowns(words: 64, lost: 0)
  check_unknowns(words: word_count / 4, lost: word_count / 4)
}
