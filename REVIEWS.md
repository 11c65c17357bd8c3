# Reviews

## 2027-01-07, at 3e36cc4
I found three bugs. Each gives a token another word's label and calls it `:exact`, and each needs
lists whose letters differ. README.md warns that the wrong copy of a repeated word can be chosen, but
in none of these do two places fit equally well.

Below, tokens count from 0, each list is cut at its spaces, and each source token's label is its own
position. The rules are the defaults, and the target has WordPiece markup unless I say otherwise.

### Bugs, worst first
**1. A list that's cut short soon after an unknown token has its end matched far too late.**
- Input: the source is `I ♥ Washington but need to wash my car`, and the target is
  `[CLS] i [UNK] wash [SEP]`, as a tokenizer's length limit leaves it.
- Right: `[UNK]` gets an altered 1, `wash` gets an altered 2, and 3 to 8 are lost. The target is the
  start of the source, and NOTES.md has an unknown token take the one token in its place. With `love`
  for both `♥` and `[UNK]`, `wash` does get the altered 2.
- Seen: `wash` gets `:exact(6)`, `[UNK]` is a conflict of 1 to 5, and only 7 and 8 are lost. With
  `:widen`, Washington's B-LOC goes to `[UNK]`, and `wash` gets O. The labels are the same in a window.
- Distance is no bar. With the GPL 3 put in after `Washington`, `[UNK]` is a conflict of 6,543 labels.
  It happens at a list's start too: from `a ton of rain fell on Washington ♥ today` to
  `##ton [UNK] today`, `##ton` gets `:exact(1)`, and should get an altered 6.
- How often: I cut 1,000 characters of Chinese into words of one or two, and made the first 128
  characters the target. Some known token got the wrong label in 1 of 100 texts when the vocabulary
  lacked 3% of the characters, in 43 when it lacked 40%, and in 56 when it lacked 75%. None did when
  the target wasn't cut short, nor in 500 English texts with one word in 50 unknown.

**2. A few masked words in ordinary prose unmatch a whole sentence, and send its labels to the next.**
- Input: the source is these 68 tokens of the GPL 3. The target is the same list, with `[MASK]` for
  tokens 39, 42, 45, 51, 58 and 63 (`prominent`, `that`, `it`, `date`, `carry` and `it`).
  ```
  or the modifications to produce it from the Program , in the form of source code under the terms of
  section 4 , provided that you also meet all of these conditions : a ) The work must carry prominent
  notices stating that you modified it , and giving a relevant date . b ) The work must carry
  prominent notices stating that it is released under this
  ```
- Right: every token gets its own label, altered for the six masks and otherwise exact. That matches
  every known letter of the target, and each mask has one word in its place. The program gives those
  one-for-one groups if the first three words are left out of both lists.
- Seen: target tokens 39 to 58 are all unmatched. Tokens 59 to 62 get `:exact(39)` to `:exact(42)`,
  token 63 is a conflict of 43 to 63, and `lost` is empty. The span 39..42 of clause a moves to
  `:exact` 59..62, in clause b, even with `:refuse`.
- How often: with 15% of the whole GPL's words masked, as BERT does, 8 of 200 draws left known words
  unmatched. With 30% it was 53 of 200, and with 5% none.

**3. An exact excerpt of a log is placed on lines that it didn't come from.**
- Input: C is `connected client alpha on port eighty after the usual handshake .`, and D is the same
  line with `disconnected` for `connected`. The source is D and then five Cs, and the target is five
  Cs. There's no markup.
- Right: the target gets the exact labels 11 to 65. That's the only place where the source has those
  tokens, and README.md says that an exact excerpt of a log is found at its first place. With four Cs
  in each list, the labels do start at 11.
- Seen: the first `connected` gets an altered 0, from `disconnected`, and the rest get the exact
  labels 1 to 54, each from one line too early. The last line's labels are lost.

### For the owner to decide
README.md or NOTES.md allows each of these. I tried them, and they could hurt a user.
- An entity that's cut between passages with no overlap comes back as two, with no misfit and no
  disagreement: `New York City` in `in new york` and `city now`. Should going back report that?
- Unknown tokens are paired one for one whenever the counts agree, even by chance. From
  `to 東京 😀 😀 in` to `to [UNK] [UNK] [UNK] in`, where they hide 東, 京 and 😀😀, 京 gets the first
  emoji's label. It's altered, so README.md's -100 example would train on it.
- A tie between copies of a word isn't reported, even if the later copy would give every mask a word.
  From `make , use , sell , offer` to `make [MASK] [MASK] , [MASK] , offer`, the first comma gets
  `:exact(1)` and not 3, and two masks are unmatched.
- Marks that change the meaning count as accents by default. `x ≠ y` is the same text as `x = y`, as
  are Japanese バス (bus) and パス (pass), and Russian мой and мои. Should these be letters?
- With `ignore_punctuation`, an unknown token that hides punctuation takes its neighbor's text. From
  `Hi { 東京 } ok` to SentencePiece's `▁Hi ▁ <unk> ▁ <unk> ▁ <unk> ▁ok`, the first piece of 東京 is the
  token that hides `{`, and its own token is continued.
- A sentence that starts with unknown words can lose their labels, though nothing was cut short. From
  `東京 都 is big` to `[CLS] [UNK] [UNK] [UNK] is big`, the first two are listed as lost.

### What I tried that was right
- The first-piece answers of the ticket's cases 1, 2, 3, 5 and 6, with a different label for each word.
- 60,000 drawn pairs of plain, byte-level and SentencePiece lists, under drawn rules. The half that
  were two cuts of one text always had the same letters. The rest had respellings, and missing, empty,
  special and unknown tokens. Nothing panicked, and first pieces and `lost` fit the ticket's definition.
- Text that looks like markup (`##`, `<s>`, `<unk>`, `▁`), empty lists, contractions and the Treebank's
  spellings. The GPL with typos, cut short, or with one passage cut out.
- Eighteen large inputs of up to a million tokens, such as all ties, repeats, shuffles, padding and
  200,000 marks on one letter. None took over 1 s to align. The tags of 200,000 words went to 1,070
  windows and came back unchanged, and each window's first pieces were the joined list's.
