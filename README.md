# tokalign

A Stet package that lines up two ways of cutting the same text into tokens, and moves labels and
spans between them, even if the spelling differs. Add it with `stet add DIR you/tokalign`, where DIR
is this folder.

```stet
import you/tokalign { Markup, Rules, Span, align }

test "words line up with a model's pieces" {
  words: List<Text> = ["Anna", "doesn't", "like", "colours"]
  pieces: List<Text> = ["[CLS]", "an", "##na", "doesn", "##'", "##t", "like", "colors"]
  alignment = align(words, pieces, Rules { target: Markup.word_piece() })
  expect alignment.groups[1].target == Span { start: 3, end: 6 }  // doesn ##' ##t
  expect alignment.unmatched_target == [0]  // [CLS]

  // A span counts tokens from 0, and leaves out its end.
  expect alignment.move_span(Span { start: 0, end: 1 }, :refuse) == :exact(Span { start: 1, end: 3 })

  // Going back, "doesn" ends inside the word "doesn't".
  back = alignment.flipped()
  expect back.move_span(Span { start: 3, end: 4 }, :widen) == :widened(Span { start: 1, end: 2 })

  moved = alignment.move_labels([10, 20, 30, 40])
  expect moved.labels[2] == :exact(10) and moved.labels[7] == :altered(40)
  expect moved.misfits() == [0, 7] and moved.lost == []

  entities = alignment.move_tags(["B-PER", "O", "O", "O"], :widen)
  expect entities.tags[..4].join(" ") == "O B-PER I-PER O" and entities.misfits == []
}

test "for offsets in characters, make each character a token" {
  chars = "to New York's".char_list().map(char => "{char}")
  alignment = align(chars, ["to", "new", "york's"])
  expect alignment.move_span(Span { start: 3, end: 11 }, :narrow) == :narrowed(Span { start: 1, end: 2 })
}
```

demo/main.stet is a whole program. Build it with `stet build demo/main.stet -o tmp/demo`.

## Calls
`align(source, target, rules)` returns an Alignment, and never fails. It has:

| | |
|-|-|
| `groups` | The smallest runs of source and target tokens that correspond, in order. |
| `unmatched_source`, `unmatched_target` | The tokens that are in no group. |
| `is_same_text()` | Whether the lists differ only in what the rules ignore. |
| `flipped()` | The same alignment, from the target to the source. |
| `move_span(span, on_cut)` | Moves a span. If an edge falls inside a target token, `:widen` takes that token in, `:narrow` leaves it out, and `:refuse` gives up. |
| `move_labels(labels)` | Gives each target token the label of the source tokens that it overlaps. A label is anything that can be copied and compared. |
| `move_tags(tags, on_cut)` | Moves BIO tags as whole entities, and lists those that didn't move exactly. |

The last three fail if the span is outside the source, the number of labels is wrong, or a tag isn't
`O`, `B-KIND` or `I-KIND`. Otherwise they say how each thing fits:

| Result | For | Meaning |
|-|-|-|
| `:exact` | both | It fits cleanly. Every other result is inexact. |
| `:altered` | both | It moved, but the text is spelled differently, or is partly missing or unknown. |
| `:widened`, `:narrowed`, `:refused` | spans | An edge fell inside a token. |
| `:vanished` | spans | Narrowing left nothing. |
| `:conflict` | labels | The token overlaps several labels, which are all given for you to choose from. |
| `:unmatched` | both | The other list has nothing for it. |

## Rules
| Field | Default | What's ignored in both lists |
|-|-|-|
| `ignore_case` | true | Case, so that ß is ss |
| `ignore_accents` | true | Accents and other nonspacing marks, apart from those below |
| `ignore_marks` | false | Every nonspacing mark, whatever `ignore_accents` says |
| `ignore_spaces` | true | White space, control characters and invisible ones |
| `ignore_typography` | true | Ligatures, full-width letters and the like, and curly against straight quotes |
| `ignore_punctuation` | false | Punctuation |
| `ignored_chars` | `""` | These characters, exactly as they're written |

A mark from U+0900 to U+109F (Devanagari to Myanmar, with Thai) or from U+1780 to U+17FF (Khmer) isn't
an accent. These vowel signs, viramas and tone marks are letters like any others, so कुल isn't कल. Set
`ignore_marks` if one list's tokenizer strips them, as an uncased BERT does. Otherwise the words that
lost one come out as inexact.

`source` and `target` each hold a Markup, which says what that list's tokenizer adds. The default is
nothing. `Markup.word_piece()` is for BERT, `sentence_piece()` for T5 and Llama 2, `byte_level()` for
GPT-2 and RoBERTa, and `treebank()` for the Penn Treebank. To adjust one, write
`Markup { ..Markup.word_piece(), suffixes: ["@@"] }`.

The Treebank's markup is for a list whose partner has the original quotes and brackets. It always
reads the Treebank's quote marks as quotes, so they don't match real backticks in the other list.

| Field | Example | |
|-|-|-|
| `prefixes`, `suffixes` | `##`, `@@` | The longest that fits is removed, once |
| `space_mark` | `▁` | Stands for a space |
| `special_tokens` | `[CLS]` | Stand for no text |
| `unknown_tokens` | `[UNK]` | Stand for whatever the other list has in their place |
| `spellings` | `-LRB-` to `(` | Whole tokens that stand for other text |
| `encoding` | `:byte_level`, `:byte_fallback` | Tokens are bytes, and may cut a character |

## How characters are matched
Differences that the rules don't cover are bridged by matching as many characters as possible, in
order, with a preference for unbroken runs and whole tokens. So "colour" finds "color", "won't" finds
"will not", and an excerpt finds its place in a book. It's still a guess: "cat" is also grouped with
a "hat" in its place, and a respelled word can take in a neighbor that the other list lacks. Those
come out as inexact. Where the lists differ and a word is repeated, the wrong copy can be chosen, and
that isn't reported.

In a text that repeats itself, such as a log, an exact excerpt is found at its first place, and a
text with one passage cut out is matched in full. With more differences than that, the wrong copy
gets likelier the closer together they are, and the fewer kinds of line there are. The same goes for
long lists that are both mostly unknown tokens.

If both lists cut the same character into bytes, labels and spans follow the bytes, and the
character's tokens are still one group.

Time and memory grow about in proportion to the text. 200,000 words take 0.1 s if the texts are the
same, 0.5 s if one word in 50 is respelled, and 4 s if they're unrelated, in about 250 MB.

## What's proved
The proofs start from each list's *letters*, which are the characters that remain once the rules
have been applied. Reading those from the tokens is only tested. These hold for any tokens and rules,
at any length:

- Every token is in exactly one group or is listed once as unmatched. No group is empty on either
  side, and groups never cross.
- All the tokens that have a matched letter, or a byte of it, are in one group.
- If the lists have the same letters, each is grouped with the one in its place, and a group starts
  at every letter where both lists start a token.
- `is_same_text()` is true exactly when they have the same letters and no unknown token.
- An exact span has the same letters as yours. A character that a span has only some bytes of counts
  as being in it.
- A span that moves without cutting a token, or a label that moves without a conflict, is `:altered`
  exactly when one of its tokens in either list has a letter that's unmatched or unknown.
- An entity that doesn't move exactly is in `misfits`, and no other is. One is left out of the tags
  only if it has no span or an earlier one took its first token, and never if it's exact. The rest
  are written in full, and every other tag is `O`. Each source tag but `O` is in some entity.
- Moving a span, labels or tags never panics.

These hold given which tokens were found to share text. Each token of a matched letter is proved
to be paired with a token of its match. That no pair is missing or extra is otherwise only tested.
- No group can be trimmed or split without parting two tokens that share text or a character.
- A span is widened, narrowed or refused exactly when a target token has text from both inside and
  outside it, and as you chose. It's then never called exact.
- An exact, altered or widened span has every target token that shares text with yours. An exact,
  altered or narrowed one has none that shares text with the rest of the source, and narrowing drops
  only those that do.
- A target token gets every label of the source tokens that it shares text with, and no other, and
  has a conflict exactly when they differ. The lost labels are those of the unmatched source tokens.

What's said of labels is proved for labels that are Ints.

## What's checked on every call
Where the lists' letters differ, the search for matches isn't proved. `align` checks that the matches
are equal letters and are in order, and panics if they aren't. The proofs above rest on that check.

## What's only tested
- Reading the letters, and so that two cuts of one text have the same ones, and that vowel signs are
  among them. core/letters.tests tries every nonspacing mark.
- That the matches are good ones where the texts differ. Short ones are compared with a search of
  every possibility, tests/repeats.tests draws logs and tables, and test/large.stet runs texts as
  long as a book. Where the letters differ at all, matching nothing would meet every claim.
- Which bytes of a cut character go together, and which tokens an ignored one shares text with.
  tests/model.tests compares groups, labels and spans with where each byte went, for every pair of
  tokenizers.
- What an unknown token stands for. tests/hidden.tests compares that with the words that it hid.
- Reading BIO tags: which are refused, where an entity ends, and its kind.
- That `align` and `flipped` never panic, and that every call ends.
