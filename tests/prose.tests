// Ordinary prose with words masked or left out, in which some phrases come up twice.

import random { Rng }
import ./helpers { either_way, numbers, outcome, span, tokens }
import ./lists { positions }

const clauses = """
  or the modifications to produce it from the Program , in the form of source code under the terms of
  section 4 , provided that you also meet all of these conditions : a ) The work must carry prominent
  notices stating that you modified it , and giving a relevant date . b ) The work must carry
  prominent notices stating that it is released under this
  """

test "a few masks don't send a sentence's labels to the next" {
  (source, masks) = (tokens(clauses), [39, 42, 45, 51, 58, 63])
  var target = copy source
  for at in masks { target[at] = "[MASK]" }

  alignment = either_way(source, target)
  expect outcome(alignment)
    == positions(0, 68).map(at => if masks.has(at) { "~{at}" } else { "{at}" }).join(" ")
  expect alignment.move_span(span(40, 42), :refuse) == :exact(span(40, 42))
}

const peers = """
  Convey the object code using peer - to - peer transmission , provided you inform other peers where
  the object code and Corresponding Source of the work are being offered to the general public
  solely as a consequence of using peer - to - peer transmission to receive a copy likewise does not
  require acceptance . However , nothing other than this License grants you permission to propagate or
  modify any covered work . These actions infringe copyright
  """

test "an excerpt that lacks a word doesn't start in another passage" {
  source = tokens(peers)
  expect outcome(either_way(source, source[34..38] + source[39..]))
    == "34 35 36 37 {numbers(positions(39, 78))} / {numbers(positions(0, 34))} 38"
}

// This is only here as a sample of prose. It's cut into words and single punctuation marks.
const license: [u8] = embed "prose/gpl-3.txt"

fn license_words() -> List<Text> {
  var spaced = ""
  for byte in license {
    spaced.add(if byte.is_letter() or byte.is_digit() { "{Char(byte)}" } else { " {Char(byte)} " })
  }

  tokens(spaced)
}

type Damage = masked | left_out | both

// Up to three words in ten are damaged.
fn Damage.done_to(self, edit rng: Rng, words: [Text]) -> List<Text> {
  var kept = List<Text>()
  percent = 5 + rng.below(26)
  for word in words {
    if rng.below(100) >= percent {
      kept.push(word)
    } else if self == :masked or (self == :both and rng.below(2) == 0) {
      kept.push("[MASK]")
    }
  }

  kept
}

fn unmatched_words(source: [Text], target: [Text]) -> List<Text> {
  either_way(source, target).unmatched_target
    .map(at => copy target[at])
    .filter(word => word != "[MASK]")
}

test "no word of a long text is unmatched because others are masked or left out" (
  seed: u64,
  damage: Damage,
) {
  set_time_limit(120s)
  var rng = random.new(seed)
  words = license_words()
  expect unmatched_words(words, damage.done_to(edit rng, words)) == []
}

test "nor is any word of an excerpt" (seed: u64, damage: Damage) {
  set_time_limit(120s)
  var rng = random.new(seed)
  words = license_words()
  excerpt = words[rng.below(words.size - 400)..][..40 + rng.below(360)]
  expect unmatched_words(words, damage.done_to(edit rng, excerpt)) == []
}

test "nor is any if the target also has words of its own" (seed: u64, damage: Damage) {
  set_time_limit(120s)
  var rng = random.new(seed)
  words = license_words()[rng.below(4000)..][..2000].map(word => copy word)
  var target = damage.done_to(edit rng, words)
  for _ in 0..3 { target.insert(rng.below(target.size), "жук") }
  expect unmatched_words(words, target) == ["жук", "жук", "жук"]
}

// The excerpt's first words are there too, though not together, so no word has to be left
// unmatched.
test "an excerpt that lacks a word isn't drawn to a passage that lacks it too" (seed: u64) {
  var rng = random.new(seed)
  words = List.filled_by(90, at => "{Char.of(u32(0x4e00 + at)) else '?'}".repeat(2 + rng.below(6)))
  lacking = 6 + rng.below(6)
  kept = positions(0, lacking) + positions(lacking + 1, 80)
  decoy = [0, 80, 1, 81] + kept[2..lacking + 1 + rng.below(6)] + positions(82, 90)
  var source = decoy + positions(0, 80), expected = kept.map(at => decoy.size + at)
  if each(false, true) {
    source.reverse()
    expected = expected.reversed().map(at => source.size - 1 - at)
  }

  alignment =
    either_way(source.map(at => copy words[at]), expected.map(at => copy words[source[at]]))
  expect outcome(alignment).cut('/').0 == "{numbers(expected)} "
}
