# Notes

## Rules that must always hold
These are in a student's words. README.md says what it means for a mark to be earned, given, set
aside or withheld, and for a step to be implied.

1. I never earn a mark if I lost one that it needs, however long the chain between them. The one
   exception is a need in a part, where I earned all that the mark needs in another way of that part.
   Needs are never pieced together from different ways.
2. Correct or implied work whose needs are met always earns its mark. Wrong work never does, and is
   never implied. Nor does omitted work that isn't implied, or a result that follows through where
   the scheme doesn't allow it.
3. Where the scheme allows follow-through, correct work on my earlier wrong value earns the mark, as
   long as its own method needs are met. Those never need the result that I followed, though they
   may need some other result that I lost.
4. My total is exactly the points of the marks that I was given, and in each part those are from just
   one way, my best. So a lost mark costs me its points once, however many chains lead to it, or not
   at all if its way doesn't count.
5. I never get more than full marks. An answer that's correct throughout gets them, whichever way it
   takes in each part.
6. Nobody is scored under a scheme with circular dependencies.
7. I'm never scored on a guess: missing or contradictory observations are reported instead.
8. The reason beside each mark is the true one.
9. If I'm scored, my total is never lowered by adding my attempt at another way, with the rest
   unchanged, or by adding `implies` to the scheme. Neither gets complete and consistent observations
   refused, with one exception. Where I was seen to go wrong in a part, also noting another of its
   ways as wholly omitted never gains me marks. So if a step of that way would be implied, I'm
   refused, and the marker is asked.

## Other rules
Schemes
- An accuracy mark outside a part needn't need a method in each of its ways.
- Ids, and the names of parts and ways, are compared exactly, so `m1` isn't `M1`. Ways of different
  parts may share a name, and a part or a way may share one with a mark.

Scores
- A mark is given whole or not at all.
- Work that runs against the scheme's order is scored, such as `M1 follows A1` where A1 needs M1.
- Following a wrong value from another tried way of the same part is scored. No scheme can allow it,
  so a result that does so is withheld, and a method keeps its mark.
- A reason names needs in the order of the mark's `needs`, but keeps a part's alternatives together.
  They're in brackets if it also blames something else, as in `M0 and (P1 and P2 or Q1)`.

Refusals
- A refusal can leave out later faults, which show once the ones that it lists are mended.
- Each way that would be implied beside a wrong way is listed once, with the way of its part's first
  wrong step in the scheme. That's so even if a third way is right, or if the implied step would be
  withheld for its own needs. Follow-through isn't a wrong step here, even where it isn't allowed.

Text
- An observation that's repeated with the same meaning counts once, and so does a repeated name in
  a list. A second `way` clause is refused, even if it's the same.
- Any of Unicode's line breaks ends a line, including a word processor's soft break and a form feed.
  A file's last line needs none.
- Any of Unicode's spaces separates words, and a byte-order mark at the start of a line is ignored.
- A description is read without the spaces and tabs at its ends. The sheet shows one space for each
  tab in a description, and U+FFFD for any other control character.
