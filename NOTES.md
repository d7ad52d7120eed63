# Notes

## Open questions
None. The owner has settled those in the first two reviews of REVIEWS.md.

## Rules that must always hold
A mark is *earned* by good or implied work whose needs are met. It's then *given*, unless it's *set
aside* because another way counts. A mark that was tried and not earned is *withheld*, or lost.
A step is *implied* if it's observed as omitted, and an accuracy mark that `implies` it is observed as
correct, or as follow-through that the scheme allows.

1. I never earn a mark if I lost one that it needs, however long the chain between them. The one
   exception is a need in a part, where I earned all that the mark needs in another way of that part.
   Needs are never pieced together from different ways.
2. A lost mark costs me its points once, however many chains lead to it, or not at all if its way
   doesn't count. My total is exactly the points of the marks that I was given.
3. Where the scheme allows follow-through, correct work on my earlier wrong value earns the mark, as
   long as its own method needs are met. Those never need the result that I followed, though they
   may need some other result that I lost.
4. Correct or implied work whose needs are met always earns its mark. Wrong work never does, and nor
   does omitted work that isn't implied, or a result that follows through where the scheme doesn't
   allow it.
5. Nobody is scored under a scheme with circular dependencies.
6. I'm never scored on a guess: missing or contradictory observations are reported instead.
7. The reason beside each mark is the true one.
8. I'm credited for just one way of each part, my best, and never get more than full marks.
9. An answer that's correct throughout gets full marks, whichever way it takes in each part.
10. If I'm scored, adding my attempt at another way, with the rest unchanged, never lowers my total.
    Complete and consistent observations are newly refused for it only as in rule 13.
11. A method that I was seen to get wrong is never implied.
12. Adding `implies` to a scheme never lowers my total, and a scheme without it gets the same sheets
    as it did before there was such a clause. It gets me refused only as in rule 13.
13. Where I was seen to go wrong in a part, also noting another of its ways as wholly omitted never
    gains me marks. If a step of that way would be implied, I'm refused, and the marker is asked.

## Other rules
- A mark is given whole or not at all.
- The order of a scheme's lines, or of the observations, never changes a score.
- Work that runs against the scheme's order is scored, such as `M1 follows A1` where A1 needs M1.
- An accuracy mark outside a part needn't need a method in each of its ways.
- Following a wrong value from another tried way of the same part is scored. No scheme can allow it,
  so a result that does so is withheld, and a method keeps its mark.
- An observation that's repeated with the same meaning counts once, and so does a repeated name in
  a list. A second `way` clause is refused, even if it's the same.
- A refusal can leave out later faults, which show once the ones that it lists are mended.
- Each omitted way that's refused beside a wrong one is listed once, with the way of its part's first
  wrong step in the scheme. That's so even if a third way is right, or if the implied step would be
  withheld for its own needs.
- In rule 13, only a step that's observed as `wrong` counts as going wrong. Follow-through doesn't,
  even where the scheme doesn't allow it.
- Ids, and the names of parts and ways, are compared exactly, so `m1` isn't `M1`.
- Ways of different parts may share a name, and a part or a way may share one with a mark.
- A reason names needs in the order of the mark's `needs`, but keeps a part's alternatives together.
  They're in brackets if it also blames something else, as in `M0 and (P1 and P2 or Q1)`.
- Any of Unicode's line breaks ends a line, including a word processor's soft break and a form feed.
  A file's last line needs none.
- Any of Unicode's spaces separates words, and a byte-order mark at the start of a line is ignored.
- A description is read without the spaces and tabs at its ends. The sheet shows one space for each
  tab in a description, and U+FFFD for any other control character.
