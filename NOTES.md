# Notes

## Open questions
The brief and the tickets leave these open. Each says what the program does until the owner decides.

- **Must an accuracy mark outside a part need a method in each of its ways?** Today it needn't,
  since the old checks cover all marks together. So `A3 accuracy 1 needs M1 C1` is accepted, where
  M1 is one way's method and C1 is another way's result.
- **Is it a contradiction to follow a wrong value from another way of the same part?** Today it
  isn't, if both ways were tried. No scheme can allow it, so a result that does so is withheld, and a
  method keeps its mark.

## Rules that must always hold
A mark is *earned* by good work whose needs are met. It's then *given*, unless it's *set aside*
because another way counts. A mark that was tried and not earned is *withheld*, or lost.

1. I never earn a mark if I lost one that it needs, however long the chain between them. The one
   exception is a need in a part, where I earned all that the mark needs in another way of that part.
   Needs are never pieced together from different ways.
2. A lost mark costs me its points once, however many chains lead to it, or not at all if its way
   doesn't count. My total is exactly the points of the marks that I was given.
3. Where the scheme allows follow-through, correct work on my earlier wrong value earns the mark, as
   long as its own method needs are met. Those never need the result that I followed, though they
   may need some other result that I lost.
4. Correct work whose needs are met always earns its mark. Wrong or omitted work never does, and nor
   does a result that follows through where the scheme doesn't allow it.
5. Nobody is scored under a scheme with circular dependencies.
6. I'm never scored on a guess: missing or contradictory observations are reported instead.
7. The reason beside each mark is the true one.
8. I'm credited for just one way of each part, my best, and never get more than full marks.
9. An answer that's correct throughout gets full marks, whichever way it takes in each part.
10. If I'm scored, adding my attempt at another way, with the rest unchanged, never lowers my total.

## Other rules
- A mark is given whole or not at all.
- The order of a scheme's lines, or of the observations, never changes a score.
- Work that runs against the scheme's order is scored, such as `M1 follows A1` where A1 needs M1.
- An observation that's repeated with the same meaning counts once, and so does a repeated name in
  a list. A second `way` clause is refused, even if it's the same.
- A refusal can leave out later faults, which show once the ones that it lists are mended.
- Ids, and the names of parts and ways, are compared exactly, so `m1` isn't `M1`.
- Ways of different parts may share a name, and a part or a way may share one with a mark.
- A reason names needs in the order of the mark's `needs`, but keeps a part's alternatives together.
  They're in brackets if it also blames something else, as in `M0 and (P1 and P2 or Q1)`.
- Any of Unicode's line breaks ends a line, including a word processor's soft break and a form feed.
- Any of Unicode's spaces separates words, and a byte-order mark at the start of a line is ignored.
