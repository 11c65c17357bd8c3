# Notes

## Rules that must always hold
1. Each of my tokens is in exactly one group, or else is listed as unmatched.
2. Groups never cross: they come in the same order in both lists.
3. Groups are as small as the matched characters allow, and tokens that share a character are never
   put in different groups.
4. A span whose edge falls inside a token is widened, narrowed or refused as I chose, and is never
   called exact.
5. A span that's called exact covers the same text as mine, apart from what I said to ignore.
6. No label is dropped, made up, or chosen over a different one without my being told.
7. Two cuts of the same text line up completely, however long it is.
