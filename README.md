# tokalign

tokalign is a Stet package that moves labels from one way of cutting a text into tokens to another.

People label words, such as `Washington`, but a model reads pieces, such as `wash ##ing ##ton`, which
may be lowercased, marked or spelled differently. You give tokalign both lists, and it works out which
tokens stand for the same text. It can then move labels, spans and BIO tags in either direction, and it
tells you which of them didn't fit cleanly. It doesn't need the tokenizer or the original text.

If both lists spell the same text, the main rules for where things go are [proved](#whats-proved). If
they don't, the match is a guess that's [only tested](#whats-only-tested), and it has some
[limits](#limits).

## Moving words' labels to a model's pieces
In your project, run `stet add DIR you/tokalign`, where DIR is this folder. Then save this program as
src/main.stet, and run it with `stet run src/main.stet`.

```stet
import you/tokalign { Markup, Rules, align }

fn main() {
  words: List<Text> = ["Anna", "likes", "Washington"]
  labels: List<Text> = ["person", "other", "place"]
  pieces: List<Text> = ["[CLS]", "an", "##na", "likes", "wash", "##ing", "##ton", "[SEP]"]

  alignment = align(words, pieces, Rules { target: Markup.word_piece() })
  moved = alignment.move_labels(labels)
  for at, piece in pieces {
    label = moved.labels[at].label() else "no label"
    Console.print("{piece}: {label}")
  }
}
```

It prints this:

```text
[CLS]: no label
an: person
##na: person
likes: other
wash: place
##ing: place
##ton: place
[SEP]: no label
```

The list that has the labels is the *source*, and the other is the *target*. The [rules](#rules) here
say that the target comes from BERT's tokenizer, so `##` and `[CLS]` aren't a part of the text.

A label is anything that can be copied and compared. Each target token gets the labels of the source
tokens that it shares text with, as one of these results:

| Result | Meaning |
|-|-|
| `:exact(label)` | The label fits cleanly. |
| `:altered(label)` | The label moved, but the text is spelled differently, or is partly missing or unknown. |
| `:conflict(labels)` | The token overlaps different labels, which are all given for you to choose from. |
| `:unmatched` | The source has nothing for the token. |
| `:continued` | The token is a later piece of a word, and you asked to label only first pieces. |

`label()` returns the label of an exact or altered token, and none for any other. Check two things
before you rely on it. `moved.misfits()` lists the target tokens that are neither exact nor continued,
and `moved.lost` lists the source tokens whose labels went nowhere.

### Labelling only first pieces
To train a tagger, label only the first piece of each word, and have the loss skip the rest. Pass
`:first_pieces` for that, in place of the default `:all_pieces`.

```stet
import you/tokalign { Markup, Rules, align }

test "a sentence's labels become training labels" {
  words: List<Text> = ["Anna", "likes", "Washington"]
  pieces: List<Text> = ["[CLS]", "an", "##na", "likes", "wash", "##ing", "##ton", "[SEP]"]
  alignment = align(words, pieces, Rules { target: Markup.word_piece() })
  moved = alignment.move_labels([1, 2, 3], :first_pieces)

  training = moved.labels.map(got => got.label() else -100)
  expect training == [-100, 1, -100, 2, 3, -100, -100, -100]

  expect moved.labels[0] == :unmatched and moved.labels[2] == :continued
  expect moved.misfits() == [0, 7] and moved.lost == []
}
```

A target token is a *later piece* if it shares text with a source token that an earlier target token
also shares text with. It's always `:continued`, and every other token gets what it gets with
`:all_pieces`. A conflict has no `label()` either, so it also becomes -100 here, but it's among the
`misfits()`. An altered token does have one, so this example would train on it.

Beside the unmatched words, `lost` now lists any word that has only later pieces. From `ab cd` to
`a bc d`, both `bc` and `d` are continued, so the label of `cd` is lost.

## Moving spans and tags
A span counts tokens from 0, and leaves out its end. For offsets in characters, make each character a
token, as in `text.char_list().map(char => "{char}")`.

If a span's edge falls inside a target token, you choose what happens. `:widen` takes that token in,
`:narrow` leaves it out, and `:refuse` gives up. BIO tags move as whole entities, each as its span does.

```stet
import you/tokalign { Span, align }

test "New York ends inside the token york's" {
  alignment = align(["to", "New", "York", "'s"], ["to", "new", "york's"])
  new_york = Span { start: 1, end: 3 }
  expect alignment.move_span(new_york, :narrow) == :narrowed(Span { start: 1, end: 2 })

  moved = alignment.move_tags(["O", "B-LOC", "I-LOC", "O"], :widen)
  expect moved.tags == ["O", "B-LOC", "I-LOC"] and moved.misfits[0].from == new_york
}
```

A span gets one of these results, and all but the first are inexact:

| Result | Meaning |
|-|-|
| `:exact(span)` | The span fits cleanly. |
| `:altered(span)` | The span moved, but the text is spelled differently, or is partly missing or unknown. |
| `:widened(span)`, `:narrowed(span)`, `:refused` | An edge fell inside a token. |
| `:vanished` | Narrowing left nothing. |
| `:unmatched` | The target has nothing for the span. |

## What an alignment has
`align(source, target, rules)` returns an Alignment, and never fails.

| Field or method | |
|-|-|
| `groups` | These are the smallest runs of source and target tokens that correspond, in order. |
| `unmatched_source`, `unmatched_target` | These are the tokens that are in no group. |
| `is_same_text()` | It says whether the lists differ only in what the rules ignore. |
| `flipped()` | It returns the same alignment from the target to the source, for moving a model's answers back. |
| `move_labels(labels, pieces)` | It moves labels, and fails unless there's one for each source token. |
| `move_span(span, on_cut)` | It moves a span, and fails if that isn't a span of the source. |
| `move_tags(tags, on_cut)` | It moves BIO tags, and lists the entities that didn't move exactly as `misfits`. It fails unless each source token has a tag that's `O`, `B-KIND` or `I-KIND`. |

demo/main.stet is a longer example, which you can run with `stet run demo/main.stet`.

## Windows
A model reads a long document in overlapping windows, often each behind a question. Align the
document with all of them at once, so that the question isn't matched with it, and a word that a
window cuts short isn't taken for a respelling.

```stet
import you/tokalign { Markup, Rules, Span, Window, WindowAlignment, align_windows }

fn split(text: Str) -> List<Text> { text.words().map(word => copy word) }

fn window(passage: Str, overlap: Int) -> Window {
  tokens = split("[CLS] anna ? [SEP] {passage} [SEP]")
  Window { tokens, passage: Span { start: 4, end: tokens.size - 1 }, overlap }
}

fn trip() -> WindowAlignment {
  document = split("Anna left New York for Washington today")
  windows = [
    window("an ##na left new", overlap: 0),
    window("new york for wash", overlap: 1),
    window("for wash ##ington today", overlap: 2),
  ]

  align_windows(document, windows, Rules { target: Markup.word_piece() })
}

test "an answer goes to each window, and comes back" {
  (alignment, new_york) = (trip(), Span { start: 2, end: 4 })
  expect alignment.span_to_window(0, new_york, :widen) == :clipped(Span { start: 7, end: 8 })
  expect alignment.span_to_window(1, new_york, :widen) == :exact(Span { start: 4, end: 6 })
  expect alignment.span_to_window(2, new_york, :widen) == :outside

  expect alignment.span_from_window(1, Span { start: 4, end: 6 }, :widen) == :exact(new_york)
  expect alignment.span_from_window(1, Span { start: 1, end: 2 }, :widen) == :outside  // anna
}

test "a document's tags go to its windows, and come back" {
  (alignment, tags) = (trip(), split("B-PER O B-LOC I-LOC O B-LOC O"))
  there = alignment.tags_to_windows(tags, :widen)
  expect there.windows[1].tags == split("O O O O B-LOC I-LOC O B-LOC O")
  expect there.windows[1].clipped[0].from == Span { start: 5, end: 6 }  // Washington
  expect there.misfits == [] and there.never_whole == []

  predicted = there.windows.map(own => own.tags)  // These would come from the model.
  back = alignment.tags_from_windows(predicted, :widen)
  expect back.moved.tags == tags and back.moved.misfits == [] and back.disagreements == []
}
```

A Window has all of its `tokens`, which its positions count from. Its `passage` is the span of them
that comes from the document, and its `overlap` is how many tokens at the passage's start repeat the
end of the passage just before. The passages, with each overlap taken once, make the *joined list*.
The document is aligned once, with that list as the target, and everything moves by way of it.

`align_windows(document, windows, rules)` fails with a BadWindow, which names the window, if a passage
isn't a span of its window, or an overlap is negative, is longer than either passage, or isn't
written identically in both. Otherwise it returns a WindowAlignment.

| Field or method | |
|-|-|
| `joined_tokens`, `joined` | These are the joined list, and the document's Alignment with it. |
| `passages` | They say where each passage is, `in_window` and `in_joined`. |
| `span_to_window(window, span, on_cut)` | It moves a span to the joined list, and keeps that result if it has no span or the passage has all of it. Otherwise the span is `:clipped` to the passage's part, or is `:outside`. |
| `labels_to_windows(labels, pieces)` | It gives each passage's tokens what they get in the joined list. Other tokens are unmatched. With `:first_pieces`, a passage that starts in the middle of a word starts with a continued token, and a first piece in an overlap is labelled in each window that has it. |
| `tags_to_windows(tags, on_cut)` | It gives each window the joined list's entities, and lists those that the window `clipped`. These begin with `B-`, or are left out if you chose `:refuse`. It also lists the joined list's `misfits`, and its entities that are `never_whole` in a window. |
| `span_from_window(window, span, on_cut)` | It moves a span as it would from the joined list. One that isn't all in the passage is `:outside`. |
| `labels_from_windows(labels)`, `tags_from_windows(tags, on_cut)` | They take a list for each window, with a label or tag for each of its tokens, and only read those in the passages. They return how those `moved` from the joined list, and the `disagreements`. |

Going back, a token that's in several windows takes its label from the one where it's farthest from
the nearer end of the passage, or the earliest if they tie. If they don't all agree, a Disagreement
has its position and label in each. A Disagreement's own `token`, `moved.lost` and the `from` of each
of `moved.misfits` are positions in the joined list.

A bad span, count or tag for the document fails as it does without windows. One for a window fails
with a BadWindow that holds the same error, even if the tag would be overruled, and so does naming a
window that doesn't exist. The wrong number of lists fails with WrongWindowCount.

## Rules
Rules say which differences between the lists don't count. The characters that remain are a list's
*letters*.

| Field | Default | What's ignored in both lists |
|-|-|-|
| `ignore_case` | true | Case, so that ß is ss |
| `ignore_accents` | true | Accents and other nonspacing marks, apart from those below |
| `ignore_marks` | false | Every nonspacing mark, whatever `ignore_accents` says |
| `ignore_spaces` | true | White space, control characters and invisible ones |
| `ignore_typography` | true | Ligatures, full-width letters and the like, and curly against straight quotes |
| `ignore_punctuation` | false | Punctuation |
| `ignored_chars` | `""` | These characters, exactly as they're written |

A mark from U+0900 to U+109F (Devanagari to Myanmar, with Thai) or from U+1780 to U+17FF (Khmer) isn't
an accent. These vowel signs, viramas and tone marks are letters like any others, so कुल isn't कल. Set
`ignore_marks` if one list's tokenizer strips them, as an uncased BERT does. Otherwise the words that
lost one come out as inexact.

`source` and `target` each hold a Markup, which says what that list's tokenizer adds. The default is
nothing. `Markup.word_piece()` is for BERT, `sentence_piece()` for T5 and Llama 2, `byte_level()` for
GPT-2 and RoBERTa, and `treebank()` for the Penn Treebank. To adjust one, write
`Markup { ..Markup.word_piece(), suffixes: ["@@"] }`.

| Field | Example | |
|-|-|-|
| `prefixes`, `suffixes` | `##`, `@@` | The longest that fits is removed, once. |
| `space_mark` | `▁` | It stands for a space. |
| `special_tokens` | `[CLS]` | They stand for no text. |
| `unknown_tokens` | `[UNK]`, `[MASK]` | They stand for whatever the other list has in their place. |
| `spellings` | `-LRB-` to `(` | These whole tokens stand for other text. |
| `encoding` | `:byte_level`, `:byte_fallback` | Tokens are bytes, and may cut a character. |

The Treebank's markup is for a list whose partner has the original quotes and brackets. It always
reads the Treebank's quote marks as `"` and `'`, so they don't match real backticks in the other list.

## How characters are matched
If the lists have the same letters, each letter is matched with the one in its place. If both lists cut
the same character into bytes, labels and spans follow the bytes, and the character's tokens are still
one group.

If the letters differ, tokalign matches as many as it can, in order, and prefers unbroken runs and whole
tokens. So "colour" finds "color", "won't" finds "will not", and an excerpt finds its place in a book.
It also follows these rules:
- An exact excerpt goes to the first place where neither of its ends is inside a token, if there's one,
  even in a text that repeats itself, such as a log.
- A list with whole tokens cut out in one place is matched in full, and the gap splits none of its tokens.
- In ordinary prose with some words masked or left out, a phrase that comes up twice doesn't leave the
  remaining words unmatched.
- A list may be cut short, at either end, near some unknown tokens. If the known text beyond them fits
  in full in several places, a place is preferred if it gives them some text, from no more tokens than
  there are of them. So `i [UNK] wash` ends in the `Washington` of `I ♥ Washington but need to wash`.

## Speed
Time and memory grow about in proportion to the text. Aligning 200,000 words takes 0.1 s if the texts
are the same, 0.5 s if one word in 50 is respelled, 0.6 s if three in ten are masked or left out, and
4 s if they're unrelated, in about 250 MB.

With windows, moving labels or tags takes time about in proportion to the document and the windows
together, and to the conflicts that are returned, since each window gets its own copy of those. For
200,000 words in 1,500 windows, aligning takes 0.15 s if the texts are the same, and labels or tags go
there and back in about 0.1 s.

## Limits
### The rules can ignore more than you meant
- Some marks that change the meaning count as accents. `x ≠ y` is the same text as `x = y`, as `バス` is
  as `パス`, and `мой` as `мои`, unless you turn off `ignore_accents`.
- `10²` is the same text as `102`, unless you turn off `ignore_typography`.
- A token that's only `´` (U+00B4) is ignored, so its label is lost even between identical lists.
  Turning off either of those two rules keeps it.
- A piece that's only an ignored accent is left off the end of its entity, and no misfit is reported.
  If `café` is cut into `▁cafe` and U+0301, the second piece is tagged `O`.
- A long `ignored_chars` is slow, since every token is searched for each of its characters. With 1,000
  emoji in it, 200,000 words take about 10 s.

### Where the letters differ, the match is a guess
- Different words that look alike are grouped, as "cat" is with a "hat" in its place, and a respelled
  word can take in neighbors that the other list lacks. Those come out as inexact.
- A Korean syllable counts as the two or three letters that it's made of, so unrelated words are grouped
  more easily. `과학자` gets the label of `대학생`, as altered, and `강아지` that of `고양이`.
- If a word is repeated, the wrong copy can be chosen, and that isn't reported. In a text such as a
  log, that gets likelier the closer together the differences are, and the fewer kinds of line there
  are. The same goes for long lists that are both mostly unknown tokens.
- A few words that both lists have can be left unmatched if both also lack words in the same place, or
  if whole pages are near copies of each other.

### What an unknown token hides is a guess too
- If unknown tokens hide more tokens than there are of them, the text beyond them can go to the wrong
  copy, or to one inside what they hide, and be called exact.
- Nothing shows whether a list was cut short, and you can't say that it's whole. So the rule for a list
  that's cut short can also move an end of one that wasn't. From `He met J . Smith .` to
  `he met [MASK] .`, the last `.` gets the first one's label, as exact. From `If you specify a name` to
  `if [MASK] a name`, `if` is matched inside `specify`, and the labels of `If` and `you` are lost.
- To stay quick, that rule may only look at the 64 runs of known text that are nearest to an end. In a
  long text that just repeats a few letters, it only tries the earlier places.
- An unknown token beside a respelled word can be left unmatched. From `the centre ♥ now` to
  `the center [UNK] now`, the label of `♥` is lost.
- An unknown token that hides only ignored text can take its neighbor's label. With
  `ignore_punctuation`, from `Hi { 東京 } ok` to `▁Hi ▁ <unk> ▁ <unk> ▁ <unk> ▁ok`, all three get the
  label of `東京`.
- If each character is a token, nothing shows where the words are, so a word between unknown tokens can
  land inside another. From the characters of `Then he left` to `[MASK] he [MASK]`, `he` is matched
  inside `Then`.

### Tags can change on their way to the windows and back
- Each part of a clipped entity begins with `B-`, so one that's cut where there's no overlap comes back
  as two. Let the passages overlap if you move tags.
- With `:refuse`, a window tags its part of a clipped entity as `O`, and going back, that can overrule a
  window that had all of it. From `at new york city` and `york city now`, `New York City` comes back as
  `New York`. That shows in `disagreements`, but not in `misfits` or `never_whole`.

## What's proved
Stet's prover checks the rules below for every input. The proofs start from each list's letters, which
are the characters that remain once the rules have been applied, and they leave out three things:
- Reading the letters from the tokens is only tested.
- A span or a label is only proved to go to the right place if both lists have the same letters. One
  respelling, unknown token or missing passage is enough to make them differ. Then even an exact
  result may have been matched with equal letters elsewhere in the text, and words that both lists
  have may be left unmatched.
- What's said of labels is proved for labels that are Ints.

These hold for any tokens and rules, at any length:
- Every token is in exactly one group or is listed once as unmatched. No group is empty on either
  side, and groups never cross.
- All the tokens that have a matched letter, or a byte of it, are in one group.
- If the lists have the same letters, each is grouped with the one in its place, and a group starts
  at every letter where both lists start a token.
- `is_same_text()` is true exactly when they have the same letters and no unknown token.
- An exact span has the same letters as yours. A character that a span has only some bytes of counts
  as being in it.
- A span that moves without cutting a token, or a label that moves without a conflict, is `:altered`
  exactly when one of its tokens in either list has a letter that's unmatched or unknown.
- Each source tag but `O` is in some entity, whose kind is that of its first tag. An entity is in
  `misfits` exactly when its move is inexact.
- An entity is left out of the tags only if it moved to no tokens, or an earlier one took its first
  token. An exact one is never left out. The rest are tagged in full, and every other tag is `O`.
- A tag is refused exactly when it isn't `O`, `B-KIND` or `I-KIND`.
- Moving a span, labels or tags never panics, with windows or without.

The next rules start from the pairs of tokens that `align` found to share text. A token with a matched
letter is proved to be paired with a token that has its match. Beyond that, finding the pairs is only
tested.
- No group can be trimmed or split without parting two tokens that share text or a character.
- A span is widened, narrowed or refused exactly when a target token has text from both inside and
  outside it, and as you chose. It's then never called exact.
- An exact, altered or widened span has every target token that shares text with yours. An exact,
  altered or narrowed one has none that shares text with the rest of the source, and narrowing drops
  only those that do.
- A target token that isn't continued gets every label of the source tokens that it shares text with,
  and no other, and has a conflict exactly when they differ. With `:all_pieces`, none is continued,
  and the lost labels are those of the unmatched source tokens.
- With `:first_pieces`, a token is continued exactly when it's a later piece, and any other gets just
  what it gets with `:all_pieces`. Each source token's label goes to exactly one target token, alone
  or in a conflict, or else to none and is listed as lost.

These hold for any windows, and say how they follow from the joined list's alignment:
- `align_windows` fails exactly when a passage or an overlap is bad, and names the first such window.
  Otherwise the document is aligned with the passages, each overlap taken once, and nothing else.
- A span keeps its result, is clipped or is outside just as the table says, in both directions. One
  that's exact in a window is all in the passage, and has there the same letters as yours.
- A passage's token gets the label that it gets in the joined list, or is continued if it is there,
  and any other is unmatched. The lost labels are the joined list's.
- A window's tags are its part of each entity that's tagged in the joined list, unless that's clipped
  and refused, and otherwise are `O`.
- Of those entities, `clipped` lists just the ones that the passage has only a part of, and
  `never_whole` just the ones that no passage has all of. The `misfits` are the joined list's. An
  entity that isn't tagged there, such as one past the last window, is listed only as a misfit.
- Going back, each token of the joined list takes its label or tag from the passage where it's
  farthest from the nearer end, or the earliest if they tie, and never from outside a passage. It's
  reported exactly when its windows disagree, with its position and label in each.
- Each move fails exactly when a window doesn't exist, or a span, a count or a tag that it reads is bad.

## What's checked on every call
Where the lists' letters differ, the search for matches isn't proved. `align` checks that the matches
are equal letters and are in order, and panics if they aren't. The proofs above rest on that check.

## What's only tested
- Reading the letters from the tokens is only tested. That includes the rules that two cuts of one text
  have the same letters, and that vowel signs are among them. core/letters.tests tries every nonspacing
  mark.
- All that's said above of how matches are chosen where the letters differ is only tested. There,
  matching nothing would meet every claim. Short texts are compared with a search of every possibility.
  In tests/, repeats.tests and cut_out.tests draw logs and tables, prose.tests masks and drops words of
  real prose, and cut_short.tests cuts lists near unknown tokens. test/large.stet runs texts as long as
  a book.
- Only tests show which bytes of a cut character go together, and which tokens an ignored one shares
  text with. tests/model.tests compares groups, labels and spans with where each byte went, for every
  pair of tokenizers.
- What an unknown token stands for is only tested. tests/hidden.tests compares that with the words that
  it hid.
- Where an entity ends in a list of BIO tags is only tested.
- Only tests show that `span()` and `label()` return the very span or label that a result holds. The
  proofs about tags and about a window's spans rely on `span()` for where a span went.
- For windows, only tests show what an error says is wrong, which window it names for a bad count or
  tag, and that entities and a token's votes are listed once each and in order. tests/window_*.tests cut
  drawn lists into windows and compare every answer with a plain search, and test/large_windows.stet
  runs a book.
- Only tests show that `align`, `align_windows` and `flipped` never panic, and that every call ends.
