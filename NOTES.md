# Notes

## Open questions
- Should only unknown tokens be paired for being right beside matched text? Today any letters that
  both lists have there are, even one that the search left unmatched. From
  `I saw a man who was walking very slowly down the long road` to `I saw abroad`, that pairs the two
  `a`s, so `abroad` is a conflict of eleven labels. Otherwise it would get the label of `road`, as
  altered, and the other ten would be lost.

## Rules that must always hold
1. Each of my tokens is in exactly one group, or else is listed as unmatched.
2. Groups never cross: they come in the same order in both lists.
3. Groups are as small as the matched characters allow, and tokens that share a matched character
   are never put in different groups. This is about matched characters only: the bytes of one that's
   ignored or matches nothing may be in different groups, and an exact span may end in its middle.
4. A span whose edge falls inside a token is widened, narrowed or refused as I chose, and is never
   called exact.
5. However either list is cut, a span that's called exact covers the same text as mine, vowel signs
   included, apart from what I said to ignore. If it's exact in a window, that window's passage has
   all of the text.
6. No label, even one that I give for a window, is dropped, made up, or chosen over a different one
   without my being told.
7. Two cuts of the same text line up completely, however long it is.
8. With `ignore_marks`, every nonspacing mark is ignored, whatever `ignore_accents` says, and each
   list is otherwise read as it would be without it.
9. Unknown tokens aside, an ignored token between two characters shares text only with tokens that
   have text from both sides of it.
10. A token outside a passage never gets or gives a label, whatever it spells.
11. If I label only first pieces, a word's label goes to at most one token of the target, or of the
    joined list. A token that gets a label gets the same one as when every piece is labelled.
12. In ordinary prose with some words masked or left out, a phrase that comes up twice doesn't leave
    the remaining words unmatched.
13. If I cut whole tokens out of a list in one place, no token that's left is matched partly before
    a gap and partly after it.
14. However long an exact excerpt is, it goes to the first place where neither of its ends is inside
    a token, if there's such a place.

## Other rules
These are the rules that neither SPEC.md nor README.md gives.

### Reading tokens
- Composed and decomposed accents are the same text, unless `ignored_chars` has a character of either
  form.
- The order of several marks on one letter is only put right within a token, and is left as it's
  written if that makes the two texts the same. So if just one list cuts between two marks that are
  out of order, as Burmese U+103A U+1037 are, and the lists also differ somewhere else, the word is
  `:altered` and a token that's only one of the marks may be unmatched.
- A Greek iota subscript is an accent, so ᾳ is α. It's only ΑΙ if case is ignored, and neither
  accents nor marks are.
- A byte-level token with any character that stands for no byte is all read as text.

### Matching
- A byte that's no part of a character matches only the same stray byte.
- A replaced word is unmatched unless it shares enough letters with its replacement. "dog" and "cat"
  in the same place are both unmatched.
- A lone letter that two words share in their middles isn't enough, so `大学生` and `科学家` are both
  unmatched. But a Korean syllable counts as the two or three letters that it's made of. So `대학생`
  is grouped with `과학자`, as altered, and so is `고양이` with `강아지`, though they share no syllable.
- If passages were reordered, the longer is matched and the other is unmatched.
- If a word or an excerpt fits two places equally well, it gets the earlier, with no report.
- An exact excerpt with no place for rule 14 goes to the first where just one end is inside a token.
  It's read as cut short there, even if it could also be read as whole tokens with a gap.

### Unknown tokens
- Unknown tokens take the other list's tokens in their place one for one if the counts agree, and
  otherwise as one group. At either end of the text, where a list may have been cut short, they
  stay unmatched unless the counts agree or the other list has just one token there.
- They take the other list's unknown tokens like any others. Where they'd stay unmatched, those that
  both lists have right beside matched text are still paired one for one.
- In a group of unknown tokens, each shares text with all of the other list's. If it would have more
  than 64 tokens in both lists, they all stay unmatched.
- README.md's rule for a list that's cut short only moves text if that moves the list's first or last
  known letter, and then all of the unknown tokens inside what moved have to meet it. Text fits in
  full if what's between each two unknown tokens is in one piece, which may start or end inside a
  token.
- It also holds for unknown tokens that are first or last in a list. But a list that starts where the
  other does isn't moved for the sake of its last ones, so `the [MASK]` stays at the start of
  `the cat sat on the mat`.

### Groups, spans and tags
- A group has no holes. A token between two pieces of one word joins their group, even if it's
  ignored or matches nothing, and rule 9 holds for either kind. Anywhere else, such a token is
  unmatched.
- A token with no text that's between two bytes of one character goes with the later byte.
- A span is widened or narrowed to the nearest tokens, and not to whole groups.
- An edge isn't inside a token if the rest of that token matches nothing. So "York" moves to "York's"
  as `:altered` when the source has no "'s", whatever the caller chose, even `:refuse`.
- Half a character can move exactly, if both lists cut the very same character at the same byte. If
  it's only the same by the rules, as É and é are, each of its tokens shares text with all of the
  other list's, so a span that ends in it is cut.
- Ignored tokens at a span's edges are left out, and don't make it inexact. An empty span is unmatched.
- An I- tag with nothing to continue begins an entity. If two entities are widened into one token,
  the first keeps it, and the whole of the second is left out and reported.

### Windows
- A span that a passage has only a part of is clipped, whatever I chose, and even if it was also
  altered, widened or narrowed. The part may be just tokens that are ignored.
- Going back, an empty span is unmatched if it's in the passage or at either end of it, and
  otherwise is outside.
- Going back, tags are compared as they're written, so B-X and I-X disagree.
- Of several faults in what I give for the windows, counts come before tags, and then the earliest
  window is named.
