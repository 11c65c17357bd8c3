# Reviews

## 2027-01-07, at 3e36cc4
I found three bugs. Each gives a token another word's label and calls it `:exact`, and each needs
lists whose letters differ. README.md warns that the wrong copy of a repeated word can be chosen, but
in none of these do two places fit equally well.

Below, tokens count from 0, each list is cut at its spaces, and each source token's label is its own
position. The rules are the defaults, and the target has WordPiece markup unless I say otherwise.

### Bugs, worst first
**1. A list that's cut short soon after an unknown token has its end matched far too late.**
- Input: the source is `I ♥ Washington but need to wash my car`, and the target is
  `[CLS] i [UNK] wash [SEP]`, as a tokenizer's length limit leaves it.
- Right: `[UNK]` gets an altered 1, `wash` gets an altered 2, and 3 to 8 are lost. The target is the
  start of the source, and NOTES.md has an unknown token take the one token in its place. With `love`
  for both `♥` and `[UNK]`, `wash` does get the altered 2.
- Seen: `wash` gets `:exact(6)`, `[UNK]` is a conflict of 1 to 5, and only 7 and 8 are lost. With
  `:widen`, Washington's B-LOC goes to `[UNK]`, and `wash` gets O. The labels are the same in a window.
- Distance is no bar. With the GPL 3 put in after `Washington`, `[UNK]` is a conflict of 6,543 labels.
  It happens at a list's start too: from `a ton of rain fell on Washington ♥ today` to
  `##ton [UNK] today`, `##ton` gets `:exact(1)`, and should get an altered 6.
- How often: I cut 1,000 characters of Chinese into words of one or two, and made the first 128
  characters the target. Some known token got the wrong label in 1 of 100 texts when the vocabulary
  lacked 3% of the characters, in 43 when it lacked 40%, and in 56 when it lacked 75%. None did when
  the target wasn't cut short, nor in 500 English texts with one word in 50 unknown.

**2. A few masked words in ordinary prose unmatch a whole sentence, and send its labels to the next.**
- Input: the source is these 68 tokens of the GPL 3. The target is the same list, with `[MASK]` for
  tokens 39, 42, 45, 51, 58 and 63 (`prominent`, `that`, `it`, `date`, `carry` and `it`).
  ```
  or the modifications to produce it from the Program , in the form of source code under the terms of
  section 4 , provided that you also meet all of these conditions : a ) The work must carry prominent
  notices stating that you modified it , and giving a relevant date . b ) The work must carry
  prominent notices stating that it is released under this
  ```
- Right: every token gets its own label, altered for the six masks and otherwise exact. That matches
  every known letter of the target, and each mask has one word in its place. The program gives those
  one-for-one groups if the first three words are left out of both lists.
- Seen: target tokens 39 to 58 are all unmatched. Tokens 59 to 62 get `:exact(39)` to `:exact(42)`,
  token 63 is a conflict of 43 to 63, and `lost` is empty. The span 39..42 of clause a moves to
  `:exact` 59..62, in clause b, even with `:refuse`.
- How often: with 15% of the whole GPL's words masked, as BERT does, 8 of 200 draws left known words
  unmatched. With 30% it was 53 of 200, and with 5% none.

**3. An exact excerpt of a log is placed on lines that it didn't come from.**
- Input: C is `connected client alpha on port eighty after the usual handshake .`, and D is the same
  line with `disconnected` for `connected`. The source is D and then five Cs, and the target is five
  Cs. There's no markup.
- Right: the target gets the exact labels 11 to 65. That's the only place where the source has those
  tokens, and README.md says that an exact excerpt of a log is found at its first place. With four Cs
  in each list, the labels do start at 11.
- Seen: the first `connected` gets an altered 0, from `disconnected`, and the rest get the exact
  labels 1 to 54, each from one line too early. The last line's labels are lost.

### For the owner to decide
README.md or NOTES.md allows each of these. I tried them, and they could hurt a user.
- An entity that's cut between passages with no overlap comes back as two, with no misfit and no
  disagreement: `New York City` in `in new york` and `city now`. Should going back report that?
- Unknown tokens are paired one for one whenever the counts agree, even by chance. From
  `to 東京 😀 😀 in` to `to [UNK] [UNK] [UNK] in`, where they hide 東, 京 and 😀😀, 京 gets the first
  emoji's label. It's altered, so README.md's -100 example would train on it.
- A tie between copies of a word isn't reported, even if the later copy would give every mask a word.
  From `make , use , sell , offer` to `make [MASK] [MASK] , [MASK] , offer`, the first comma gets
  `:exact(1)` and not 3, and two masks are unmatched.
- Marks that change the meaning count as accents by default. `x ≠ y` is the same text as `x = y`, as
  are Japanese バス (bus) and パス (pass), and Russian мой and мои. Should these be letters?
- With `ignore_punctuation`, an unknown token that hides punctuation takes its neighbor's text. From
  `Hi { 東京 } ok` to SentencePiece's `▁Hi ▁ <unk> ▁ <unk> ▁ <unk> ▁ok`, the first piece of 東京 is the
  token that hides `{`, and its own token is continued.
- A sentence that starts with unknown words can lose their labels, though nothing was cut short. From
  `東京 都 is big` to `[CLS] [UNK] [UNK] [UNK] is big`, the first two are listed as lost.

### What I tried that was right
- The first-piece answers of the ticket's cases 1, 2, 3, 5 and 6, with a different label for each word.
- 60,000 drawn pairs of plain, byte-level and SentencePiece lists, under drawn rules. The half that
  were two cuts of one text always had the same letters. The rest had respellings, and missing, empty,
  special and unknown tokens. Nothing panicked, and first pieces and `lost` fit the ticket's definition.
- Text that looks like markup (`##`, `<s>`, `<unk>`, `▁`), empty lists, contractions and the Treebank's
  spellings. The GPL with typos, cut short, or with one passage cut out.
- Eighteen large inputs of up to a million tokens, such as all ties, repeats, shuffles, padding and
  200,000 marks on one letter. None took over 1 s to align. The tags of 200,000 words went to 1,070
  windows and came back unchanged, and each window's first pieces were the joined list's.

## 2027-01-07, at 6d5ddce
This review looked where the one above didn't: at dropped words, long tokens, offsets in characters,
Korean, and going back from windows. I found three more bugs. None needs an unknown token, and each
needs lists whose letters differ. The code hasn't changed, so the three above are still open.

Tokens, labels and rules are as above, but neither list has markup unless it has `[UNK]` or `[MASK]`.
The GPL is version 3, cut into words and single punctuation marks.

### Bugs, worst first
**1. An excerpt that lacks one word has its start matched with another passage, and called exact.**
- Input: the source is these 78 tokens of the GPL. The target is the last 44, from `solely` on,
  without token 38, the `of` after `consequence`.
  ```
  Convey the object code using peer - to - peer transmission , provided you inform other peers where
  the object code and Corresponding Source of the work are being offered to the general public
  solely as a consequence of using peer - to - peer transmission to receive a copy likewise does not
  require acceptance . However , nothing other than this License grants you permission to propagate or
  modify any covered work . These actions infringe copyright
  ```
- Right: the exact labels 34 to 37 and 39 to 77. That matches every letter of the target, so it's no
  tie, and README.md says that an excerpt finds its place. The program gives those labels, up to 73,
  if the target's last four tokens are left out.
- Seen: `solely as a` is unmatched, `consequence` is a conflict of 0 and 1 (`Convey the`), and
  `using peer - to - peer` gets the exact labels 4 to 9. The rest is right. With the whole GPL as the
  source, and 29 tokens from `solely` on as the target, `solely as a` gets exact labels from over 2,300
  tokens too early, and `consequence` is a conflict of 682 labels.
- How often: with one token dropped, this was the only one of 7,004 excerpts of six licenses to get a
  conflict. It's commoner with more. If the target is the whole GPL without its punctuation and 22
  stop words, 25 of its words are unmatched, though the source has them all in order. It resembles the
  earlier review's bug 2, so try both inputs on any cure.

**2. A token that's cut out is grouped with the next one, if the two have a long start in common.**
- Input: P is `https://github.com/huggingface/transformers/blob/main/`. The source is five tokens: P
  followed by each of `README.md`, `LICENSE.md`, `SECURITY.md`, `ISSUES.md` and `CONTRIBUTING.md`. The
  target is the same list without token 2, the link to SECURITY.md.
- Right: the exact labels 0 1 3 4, with 2 lost. Each target token is identical to one source token,
  and README.md says that a text with one passage cut out is matched in full, with a preference for
  whole tokens. It's right if the first or the last link is left out of both lists.
- Seen: the link to ISSUES.md is a conflict of 2 and 3, and `lost` is empty. Its span is refused with
  `:refuse`. With `:widen`, the tags `O O B-X B-Y O` become `O O B-X O`, so it gets the missing link's
  entity, and its own is left out. If the target is also cut at its punctuation, `:first_pieces` gives
  that link's `https` an altered 2, and a `/` in its middle an altered 3.
- How often: in all 200 of 200 logs that lacked one line. Each had 50 lines, a token to a line, and
  each line was `2027-01-07 INFO org.apache.hadoop.hdfs.server.datanode.DataNode: Receiving block `
  and a drawn number.

**3. Two Korean words are grouped for one character in their middles.** This one is minor.
- Input: the source is `대학생` (student), and the target is `과학자` (scientist).
- Right: both are unmatched. NOTES.md says that a lone character that two words share in their middles
  isn't enough to group them, and `大学生` and `科学家` do stay unmatched.
- Seen: they're a group, and the target gets an altered 0, which README.md's -100 example would train
  on. So does `강아지` (puppy) from `고양이` (cat), though they have no syllable in common.

### For the owner to decide
- Should nearness count? From `the cat sat . Later on the big dog barked at us` to
  `the dog barked at us`, `the` gets `:exact(0)` and not 6. NOTES.md allows that as a tie, but it's
  common: of 926 excerpts of the GPL that lacked their second token, 741 took their first one's exact
  label from over 60 tokens too early. Likewise from `I like the colour of it , and her color too` to
  `i like the color`, `color` gets `:exact(9)`, and not an altered 3.
- With each character a token, as README.md advises for offsets, the source's spaces don't show where
  its words are. From the characters of `Then he left` to `[MASK] he [MASK]`, the `he` inside `Then`
  moves exactly, and the real one is unmatched. With 15% of words masked, a word landed inside another
  in 11 of 1,000 passages of 30 tokens.
- An unknown token beside a respelled word can lose its label, even if the counts agree. From
  `the centre ♥ now` to `the center [UNK] now`, it's unmatched, but with `grey` and `gray` it isn't. A
  test expects the like, and neither README.md nor NOTES.md says so.
- With `:refuse`, tags that go to the windows and straight back can lose a part of an entity that one
  window had whole. `New York City`, in `at new york city` and `york city now`, comes back as
  `New York`. There are disagreements, but no misfit, and it isn't in `never_whole`.
- By default `10²` is the same text as `102`. A token that's only `´`, `¯` or `˜` is ignored, so its
  label is lost even between identical lists.
- A long `ignored_chars` is slow. With 1,000 emoji in it, 200,000 identical words take 7 s to align.

### What I tried that was right
- Eight licenses with each sentence as a token, against their words with one sentence missing, for all
  1,151 sentences. Six licenses without their punctuation, and 900 draws with one to three passages cut
  out, left no word inexact. In 1,500 swaps of two passages, one that was clearly longer was kept.
- 3,000 long pairs in mixed scripts, cut at characters and at bytes, under drawn rules. Most had
  passages dropped, repeated or made unknown. Nothing panicked, and two cuts of one text were always
  the same text.
- Sixteen large inputs of up to a million tokens, such as near misses in periodic text, DNA, 2 to 40
  copies of one text, and a book as one token. None took over 2.2 s to align.
- README.md's examples pass in a new project that adds the package with `stet add`.
