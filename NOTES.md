# Notes

## Open questions
- Nothing shows whether a list was cut short, so the rule for its unknown tokens can also move the end
  of a whole one. From `He met J . Smith .` to `he met [MASK] .`, the mask gets just `J`, and the last
  `.` gets the first one's label, as exact. Should a caller be able to say that a list is whole?

## Rules that must always hold
1. Each of my tokens is in exactly one group, or else is listed as unmatched.
2. Groups never cross: they come in the same order in both lists.
3. Groups are as small as the matched characters allow, and tokens that share a matched character
   are never put in different groups. This is about matched characters only: the bytes of one that's
   ignored or matches nothing may be in different groups, and an exact span may end in its middle.
4. A span whose edge falls inside a token is widened, narrowed or refused as I chose, and is never
   called exact.
5. A span that's called exact covers the same text as mine, apart from what I said to ignore.
6. No label is dropped, made up, or chosen over a different one without my being told.
7. Two cuts of the same text line up completely, however long it is.
8. Unless I ask to ignore them, a span that moves exactly has the same vowel signs as mine, however
   either list is cut. Those are the marks of U+0900 to U+109F and U+1780 to U+17FF.
9. With `ignore_marks`, every nonspacing mark is ignored, whatever `ignore_accents` says, and each
   list is otherwise read as it would be without it.
10. Unknown tokens aside, an ignored token between two characters shares text only with tokens that
    have text from both sides of it.
11. A span is exact in a window only if that window's passage has all of its text.
12. A token outside a passage never gets or gives a label, whatever it spells.
13. No window's label is overruled by a different one without my being told.
14. If I label only first pieces, a word's label goes to at most one token of the target, or of the
    joined list.
15. A token that then gets a label gets the same one as it does when every piece is labelled.
16. In ordinary prose with some words masked or left out, a phrase that comes up twice doesn't leave
    the remaining words unmatched.
17. If I cut whole tokens out of a list in one place, no token that's left is matched partly before
    a gap and partly after it.
18. However long an exact excerpt is, it goes to the first place where neither of its ends is inside
    a token, if there's such a place.

## Other rules
- A group has no holes. A token between two pieces of one word joins their group, even if it's
  ignored or matches nothing, and rule 10 holds for either kind. Anywhere else, such a token is
  unmatched.
- Spans count tokens. For offsets in characters, the caller makes each character a token.
- A span is widened or narrowed to the nearest tokens, and not to whole groups.
- An edge isn't inside a token if the rest of that token matches nothing. So "York" moves to "York's"
  as `:altered` when the source has no "'s", whatever the caller chose, even `:refuse`.
- Half a character can move exactly, if both lists cut the very same character at the same byte. If
  it's only the same by the rules, as É and é are, each of its tokens shares text with all of the
  other list's, so a span that ends in it is cut.
- Ignored tokens at a span's edges are left out, and don't make it inexact. An empty span is unmatched.
- A replaced word is unmatched unless it shares enough characters with its replacement. "dog" and
  "cat" in the same place are both unmatched.
- A lone character that two words share in their middles isn't enough to group them.
- If passages were reordered, the longer is matched and the other is unmatched. If an excerpt fits
  two places equally well, it gets the first.
- An exact excerpt with no place for rule 18 goes to the first where just one end is inside a token.
  It's read as cut short there, even if it could also be read as whole tokens with a gap.
- Of two copies of a word that fit equally well, the earlier is taken, with no report.
- The Treebank's quote marks are always read as `"` and `'`, even if the other list has backticks.
- Composed and decomposed accents are the same text, unless `ignored_chars` has a character of either
  form.
- The order of several marks on one letter is only put right within a token, and is left as it's
  written if that makes the two texts the same. So if just one list cuts between two marks that are
  out of order, as Burmese U+103A U+1037 are, and the lists also differ somewhere else, the word is
  `:altered` and a token that's only one of the marks may be unmatched.
- A Greek iota subscript is an accent, so ᾳ is α. It's only ΑΙ if case is ignored, and neither
  accents nor marks are.
- Unknown tokens take the other list's tokens in their place one for one if the counts agree, and
  otherwise as one group. At either end of the text, where a list may have been cut short, they
  stay unmatched unless the counts agree or the other list has just one token there.
- They take the other list's unknown tokens like any others. Where they'd stay unmatched, those that
  both lists have right beside matched text are still paired one for one.
- In a group of unknown tokens, each shares text with all of the other list's. If it would have more
  than 64 tokens in both lists, they all stay unmatched.
- The rule for a list that's cut short only moves text if that moves the list's first or last known
  letter, and then all of the unknown tokens inside what moved have to meet it. Text fits in full if
  what's between each two unknown tokens is in one piece, which may start or end inside a token.
- It also holds for unknown tokens that are first or last in a list. But a list that starts where the
  other does isn't moved for the sake of its last ones, so `the [MASK]` stays at the start of
  `the cat sat on the mat`.
- A token with no text that's between two bytes of one character goes with the later byte.
- A byte-level token with any character that stands for no byte is all read as text.
- A byte that's no part of a character matches only the same stray byte.
- A later piece shares text with a source token that an earlier target token also shares text with.
  If only first pieces are labelled, it's continued, even if it would have been altered or a conflict.
- That holds even if it also starts another word. A word that has only later pieces is listed as
  lost, by rule 6, whatever its label is. So from `ab cd` to `a bc d`, the label of `cd` is lost.
- An I- tag with nothing to continue begins an entity. If two entities are widened into one token,
  the first keeps it, and the whole of the second is left out and reported.

## Other rules for windows
- A document is aligned once, with the joined list: the passages, with each overlap taken once. All
  that goes to or from a window moves through that list, by the rules above.
- A piece is first or later in the joined list, so a passage may start with a continued token, and a
  first piece in an overlap is labelled in each window that has it.
- An overlap is with the passage just before, so after an empty passage it has to be 0.
- A span that a passage has only a part of is clipped, whatever I chose, and even if it was also
  altered, widened or narrowed. The part may be just tokens that are ignored.
- Going back, an empty span is unmatched if it's in the passage or at either end of it, and
  otherwise is outside.
- Going back, a token takes its label from the window where it's farthest from the nearer end of the
  passage, or the earliest if they tie. Tags are compared as they're written, so B-X and I-X disagree.
- A bad span, count or tag that I give for the document fails just as it does without windows. One
  that I give for a window names it. Of several faults, counts come before tags, and then the
  earliest window is named.
