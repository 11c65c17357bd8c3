import tokalign { Group, Markup, MovedLabel, OnCut, Rules, align }
import ./helpers { aligned, both_sides, described, span, tokens }
import ./lists { positions }
import ./tokenizers { alphabet }

fn gpt2() -> Rules { Rules { target: Markup.byte_level(), ignore_accents: false } }

fn llama() -> Rules { Rules { target: Markup.sentence_piece() } }

test "byte-level tokens are read as the text that they encode" {
  expect described("a café", "a Ġcaf Ã© Ċ <|endoftext|>", gpt2())
    == "a=a café=Ġcaf+Ã© >Ċ ><|endoftext|>"
  expect aligned("東 a", "東 a", gpt2()).is_same_text()
}

test "a token that was added to the vocabulary by hand is all text" {
  names: List<Text> = ["Łódź", "São Paulo"]
  expect align(names, names, gpt2()).is_same_text()
}

test "naming Ġ as the space mark changes nothing" {
  markup = Markup { ..Markup.byte_level(), space_mark: 'Ġ' }
  expect align([" é"], ["ĠÃ©"], Rules { target: markup, ignore_spaces: false }).is_same_text()
}

test "tokens that share a character are in one group" {
  expect described("hi 😀 !", "hi ĠðŁĺ Ģ !", gpt2()) == "hi=hi 😀=ĠðŁĺ+Ģ !=!"
  expect described("한 a", "▁ <0xED> <0x95> <0x9C> ▁a", llama())
    == "한=<0xED>+<0x95>+<0x9C> a=▁a >▁"
}

test "a span that ends inside the target's piece of a character is never exact" {
  rules = both_sides(Markup.byte_level())
  alignment = aligned("ðŁĺ Ģ", "ðŁ ĺĢ", rules)
  expect alignment.move_span(each(span(0, 1), span(1, 2)), :refuse) == :refused
  expect alignment.move_span(span(0, 2), :refuse) == :exact(span(0, 2))
}

fn gpt2_to_llama() -> Rules {
  Rules { source: Markup.byte_level(), target: Markup.sentence_piece() }
}

test "where both lists cut a character, each byte keeps its own label and place" {
  alignment = aligned("ðŁĺ Ģ", "<0xF0> <0x9F> <0x98> <0x80>", gpt2_to_llama())
  expect alignment.move_labels([1, 2]).labels == [:exact(1), :exact(1), :exact(1), :exact(2)]
  expect alignment.move_span(span(1, 2), each(OnCut.all)) == :exact(span(3, 4))
  expect alignment.groups == [Group { source: span(0, 2), target: span(0, 4) }]

  back = alignment.flipped()
  expect back.move_labels([1, 2, 3, 4]).labels == [:conflict([1, 2, 3]), :exact(4)]
  expect back.move_span(span(2, 4), :narrow) == :narrowed(span(1, 2))
  expect back.move_span(span(2, 4), :widen) == :widened(span(0, 2))
  expect back.groups.size == 1
}

test "a token with no text between a character's bytes joins the next byte" {
  moved = aligned("Ã <s> ©", "<0xC3> <0xA9>", gpt2_to_llama()).move_labels([1, 2, 3])
  expect moved.labels == [:exact(1), :conflict([2, 3])] and moved.lost == []
}

test "the bytes of a character that's only partly matched aren't paired" {
  // The two ß's are out of step by one s.
  alignment = aligned("Ã Ł s", "s <0xC3> <0x9F>", gpt2_to_llama())
  expect alignment.move_labels([1, 2, 3]).labels
    == [:conflict([1, 2]), :conflict([1, 2, 3]), :conflict([1, 2, 3])]
}

test "bytes are paired all through a long text that differs somewhere" {
  syllables = List.filled_by(200, at => Char.of(u32(0xac01 + 28 * at)) else '?')
  pieces = syllables.flat_map(char => "{char}".bytes.map(byte => "<0x{byte.hex(2)}>"))
  rules = both_sides(Markup.sentence_piece())
  labels = positions(0, pieces.size)
  moved = align(pieces, pieces + ["7"], rules).move_labels(labels)
  expect moved.misfits() == [pieces.size]
}

test "each letter of a cut character comes from all of its tokens" {
  ligature = aligned("f i", "<0xEF> <0xAC> <0x81>", llama())
  expect ligature.move_labels([1, 2]).labels == List.filled(3, MovedLabel<Int>.conflict([1, 2]))
  expect ligature.move_span(span(1, 2), :narrow) == :vanished
  expect ligature.move_span(span(0, 1), :widen) == :widened(span(0, 3))

  back = ligature.flipped()
  expect back.move_labels([1, 2, 3]).labels == [:conflict([1, 2, 3]), :conflict([1, 2, 3])]
  expect back.move_span(span(2, 3), :narrow) == :vanished
  expect back.move_span(span(1, 1), :widen) == :unmatched
}

test "a cut character that's partly matched is altered throughout, and stays in one group" {
  expect aligned("하", "<0xED> <0x95> <0x9C>", llama()).move_labels([1]).labels
    == [:altered(1), :altered(1), :altered(1)]
  expect described("a ᅡᆫ", "aí ķľ", gpt2()) == "a+ᅡᆫ=aí+ķľ"
}

test "cut characters that are only the same by the rules can't be taken apart" {
  rules = Rules { source: Markup.sentence_piece(), target: Markup.byte_level() }
  alignment = aligned("<0xC3> <0x89>", "Ã ©", rules)  // É and é
  expect alignment.move_labels([1, 2]).labels == [:conflict([1, 2]), :conflict([1, 2])]
  expect alignment.move_labels([1, 1]).labels == [:exact(1), :exact(1)]
  expect alignment.move_span(each(span(0, 1), span(1, 2)), :narrow) == :vanished
  expect alignment.move_span(each(span(0, 1), span(1, 2)), :widen) == :widened(span(0, 2))
  expect alignment.move_span(span(0, 2), :refuse) == :exact(span(0, 2))
}

test "half a character at the end of a list matches nothing" {
  expect described("a 😀", "a ĠðŁĺ", gpt2()) == "a=a <😀 >ĠðŁĺ"
  expect not aligned("a", "a ðŁĺ", gpt2()).is_same_text()
}

test "a stray byte matches only the same stray byte" {
  expect described("Ã", "<0xC3>", gpt2_to_llama()) == "Ã=<0xC3>"
  expect described("Ã", "<0xC4>", gpt2_to_llama()) == "<Ã ><0xC4>"
  expect described("÷", "<0xF7>", llama()) == "<÷ ><0xF7>"
}

test "a cut character that's ignored ties no tokens together" {
  // The character between the letters is a no-break space.
  expect described("aÂ łb", "a <0xC2> <0xA0> b", gpt2_to_llama()) == "aÂ=a łb=b ><0xC2> ><0xA0>"
}

test "an ignored token doesn't reach the later bytes of the character after it" {
  alignment = align(["b", " ", "É"], ["bĠÃ", "ī"], Rules { target: Markup.byte_level() })
  expect alignment.groups == [Group { source: span(0, 3), target: span(0, 2) }]
  expect alignment.move_labels(tokens("x O y")).labels == [:conflict(tokens("x O y")), :exact("y")]
  expect alignment.move_span(span(1, 2), :widen) == :widened(span(0, 1))
  expect alignment.move_span(span(2, 3), :narrow) == :narrowed(span(1, 2))

  back = alignment.flipped()
  expect back.move_labels(tokens("p q")).labels
    == [:exact("p"), :exact("p"), :conflict(tokens("p q"))]
  expect back.move_span(span(1, 2), :widen) == :widened(span(2, 3))
}

test "nor does a token that matches nothing" {
  moved =
    aligned("ab 7 Écd", "abÃ ī cd", Rules { target: Markup.byte_level() }).move_labels([1, 2, 3])
  expect moved.labels == [:conflict([1, 2, 3]), :exact(3), :exact(3)]
}

test "every token with a byte of an extra character is altered" {
  starts_extra = aligned("ab", "ðŁĺ Ģab", gpt2())
  expect starts_extra.move_span(span(0, 1), :refuse) == :altered(span(1, 2))
  expect starts_extra.move_labels([1]).labels == [:unmatched, :altered(1)]
  expect aligned("ab", "abðŁĺ Ģ", gpt2()).move_labels([1]).labels == [:altered(1), :unmatched]
}

test "a token that only looks like a byte is text" {
  word = each("<0x4>", "<0xZZ>", "<0x414>", "<0x41")
  expect aligned(word, word, llama()).is_same_text()
}

test "any text lines up with its bytes, however they're cut" (chars: List<Char>, cuts: List<Bool>) {
  source = chars.map(char => "{char}")
  var target: List<Text> = [""]
  table = alphabet()
  for at, byte in source.join("").bytes {
    if cuts.get(at) == true { target.push("") }
    target[target.size - 1].push_char(table[byte])
  }

  alignment = align(source, target, Rules { target: Markup.byte_level(), ignore_spaces: false })
  expect alignment.is_same_text()
}

test "any token with a character that's no byte stands for itself" (
  before: List<u8>,
  after: List<u8>,
) {
  table = alphabet()
  (start, end) = (before.map(byte => "{table[byte]}"), after.map(byte => "{table[byte]}"))
  token = start.join("") + each(" ", "ź", "東") + end.join("")
  expect align([token], [token], gpt2()).is_same_text()
}

test "every byte is read the same in both encodings" {
  byte = each(0..256)
  rules = Rules {
    source: Markup.sentence_piece(),
    target: Markup.byte_level(),
    ignore_spaces: false,
    ignore_case: false,
  }

  alignment = align(["<0x{byte.hex(2)}>"], ["{alphabet()[byte]}"], rules)
  expect alignment.is_same_text() and alignment.groups.size == 1
}
