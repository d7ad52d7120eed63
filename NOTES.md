# Notes

## Open questions
The brief leaves these open. Each says what the program does until the owner decides.

- **What if a scheme allows follow-through from a result, and also needs that result?** The two
  rules of the brief then pull opposite ways, so the scheme is refused, even if the need is at the
  end of a chain. For the same reason, a follow-through mark can need only method and dependent
  marks. This also refuses a scheme that would often work: A2 follows A1, D3 needs A2, and A3 needs
  D3 and follows A2. A slip at A1 would be followed through to A3, and only one at A2 wouldn't.
  Accepting it would let the need win whenever the two rules meet.
- **May a slip cost a follow-through mark by way of some other result?** Today it may. Say A4
  follows A2, which follows A1, and A4's method needs A1. Or say A5 follows A1, and its method needs
  a result that A1's wrong value spoils, with no follow-through. Both schemes are accepted, and a
  slip at A1 costs the method, and so the mark. That's taken as the examiner's choice of method
  requirements. Refusing such schemes would be stricter, but only the first can be seen in a scheme.
- **Is a dependent mark for a method or a result?** For a method, like the usual "dM". So a valid
  approach on a wrong value earns it, unless the scheme lists that value's mark among its needs.
- **Are there marks for a bare result, like the usual "B"?** No. The brief ties accuracy to an
  approach, so an accuracy mark that needs no method or dependent mark is refused.
- **Is it a contradiction to observe work that runs against the scheme's order?** Today it isn't.
  Where A1 needs M1, `M1 follows A1` with `A1 wrong` is scored, and M1 is given, though A1 is M1's
  own result. So is `M2 omitted` with `A2 correct`, which earns nothing if A2 needs M2. Reporting
  these could catch a marker's typo, but a student may also work in another order, or show no work.
- **Should `#2 method 1` be a mark?** Today it's a comment, like any line that begins with `#`, so
  an examiner who numbers a mark that way loses it without warning, unless something else names it.
  Asking for a space after a comment's `#` would catch that, but would revive any mark that's
  commented out without one.

## Rules that must always hold
1. I never get a mark if I lost one that it needs, however long the chain between them.
2. A lost mark costs me its points once, however many chains lead to it, and my total is exactly the
   points of the marks that I was given.
3. Where the scheme allows follow-through, correct work on my earlier wrong value earns the mark, as
   long as I earned its own method marks. Those never need the result that I followed, though they
   may need some other result that I lost, as the second open question says.
4. Correct work whose needs are met always earns its mark. Wrong or omitted work never does, and nor
   does a result that follows through where the scheme doesn't allow it.
5. Nobody is scored under a scheme with circular dependencies.
6. I'm never scored on a guess: missing or contradictory observations are reported instead.
7. The reason beside each mark is the true one.

## Other rules
- A mark is given whole or not at all.
- The order of a scheme's lines, or of the observations, never changes a score.
- An observation that's repeated with the same meaning counts once, and so does a repeated name in
  a list.
- A refusal can leave out later faults, which show once the ones that it lists are mended.
- Ids are compared exactly, so `m1` isn't `M1`.
- Any of Unicode's line breaks ends a line, including a word processor's soft break and a form feed.
- Any of Unicode's spaces separates words, and a byte-order mark at the start of a line is ignored.
