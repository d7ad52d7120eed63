# marks

A Stet library, with a small command, that turns an exam marker's observations into method, accuracy,
dependent and independent marks, and keeps follow-through credit. A question's parts may each be
answered in several ways, and a right answer may imply its method. `stet build` builds the command
as tmp/main.

    $ tmp/main check examples/triangle.scheme
    ok: 6 marks, worth 7 points
    $ tmp/main score examples/triangle.scheme examples/ann.txt
    examples/ann.txt
    M1     Uses Pythagoras        1/1  given: valid method
    A1     Hypotenuse is 13       0/1  withheld: wrong result
    M2     Adds three sides       1/1  given: valid method
    A2     Perimeter is 30        1/1  given: follows through correctly from A1
    D3     Doubles the perimeter  1/1  given: valid method
    A3     Cost is exactly $60    0/2  withheld: the scheme doesn't allow follow-through from A2
    Total                         4/7

`score` takes a file for each student, and a bad one doesn't hold up the rest. The exit code is 1 if
a scheme or a student's observations were refused, 2 for a bad command line or an unreadable file,
and 3 if a sheet or the answer to `check` couldn't be written. If several apply, it's the highest.

A mark is *earned* by good or implied work whose needs are met. It's then *given*, unless it's *set
aside* because another way counts. A mark that was tried and not earned is *withheld*, or lost. The
order of a scheme's lines, or of the observations, never changes a score.

## Writing a scheme

Each line is a mark, with its clauses in any order:

    ID KIND POINTS [needs ID...] [follows ID...] [implies ID...] [way PART NAME] [: description]

An id, a part or a way's name is any word but `needs`, `follows`, `implies` and `way`, and can't hold
a colon. Lines that begin with `#` are comments, so an id can't begin with `#`.

In schemes and observations alike, commas before a line's colon count as spaces. So a spreadsheet's
row `,#M2,method,1` is a comment, and `,,` is a blank line, which is skipped.

In both, a full-width `：` (U+FF1A) counts as a colon too, but no other look-alike does. A line's
first colon of either kind begins its description or remark, and later ones stay as written.

    M1 method    1                     : Uses Pythagoras
    A1 accuracy  1 needs M1            : Hypotenuse is 13
    M2 method    1                     : Adds three sides
    A2 accuracy  1 needs M2 follows A1 : Perimeter is 30
    D3 dependent 1 needs M2            : Doubles the perimeter
    A3 accuracy  2 needs D3            : Cost is exactly $60

| Kind | Rewards | Needs |
|-|-|-|
| `method` | a valid approach, even on a wrong value | nothing |
| `dependent` | the same | one or more marks of any kind |
| `accuracy` | a right result | a method or dependent mark, and perhaps others |
| `independent` | a bare result, like the usual "B" | nothing |

Apart from its needs and `implies`, an independent mark counts as an accuracy mark in every rule on
this page.

A mark is withheld unless its `needs` were earned. `follows` lists the accuracy marks whose wrong
values an accuracy mark may follow through. A mark with `follows` can need only method and dependent
marks, and those mustn't need what it follows, or the slip would cost it after all. A scheme is
refused if it breaks these rules, or if `needs` and `follows` form a circle.

## Writing observations

Each line says what the student did at one mark's step, and may end with a colon and a remark.

| Line | The student |
|-|-|
| `M1 correct` | used a valid approach, or got the right result |
| `A1 wrong` | didn't |
| `M2 omitted` | didn't attempt the step |
| `A2 follows A1` | worked correctly from their own wrong value at A1 |

After `follows`, name each wrong value that the step used directly, and not the first slip behind
it. A student gets no score, and the problems are listed instead, if a step has no observation or
two that differ, if an id isn't in the scheme, if a step follows anything but a result that's
observed as `wrong` or `follows`, or if steps follow each other in a circle.

## A right answer that implies its method

An accuracy mark's `implies` lists method and dependent marks from its own `needs`. A scheme with any
other use of it is refused.

    M1 method   1
    A1 accuracy 1 needs M1 implies M1

If A1 is observed as `correct`, or as follow-through that the scheme allows, then `M1 omitted` earns
its mark, as `given: implied by A1`. That holds even if A1 is withheld for another need. If several
results imply a mark, its reason names them all, in the order of the scheme's lines.

An implied mark meets needs and counts towards its way. Its own needs still apply, so an implied
dependent mark can show `withheld: implied by A2; it needs M1, which was withheld`. Only a step
that's observed as `omitted` is implied: a wrong one stays wrong, one with no observation is still
missing, and an untried way stays untried.

A wrong result implies nothing, so follow-through is lost with an omitted method that only the slipped
result would have implied. To credit the method there, have the later result need and imply it too:

    M1 method    1
    A1 accuracy  1 needs M1 implies M1
    D2 dependent 1 needs M1
    A2 accuracy  1 needs M1 D2 implies M1 follows A1

`M1 omitted`, `A1 wrong`, `D2 correct` and `A2 follows A1` then get 3/4. If A2 only needed D2, and
implied nothing, they would get 0/4.

## Several ways to answer

Marks with the same `way PART NAME` form one way of answering that part, as in
[examples/quadratic.scheme](examples/quadratic.scheme). Full marks count each part once.

    B1 independent 1
    M1 method      1 way roots factorise
    A1 accuracy    2 way roots factorise needs M1 follows B1
    N1 method      1 way roots complete
    N2 dependent   1 needs N1 way roots complete
    C1 accuracy    1 needs N2 way roots complete follows B1
    D3 dependent   1 needs M1 N2
    A3 accuracy    1 needs D3 follows A1 C1

The checks above cover all marks together, whatever their ways. A scheme is also refused if a part
has only one way, if its ways differ in points, if a mark needs or follows one in another way of its
own part, or if a mark outside a part needs marks in some of its ways but not in all.

A way is *tried* if any of its steps has an observation, even `omitted`. All its steps then need
one, while an untried way's need none. A student is refused if a part has no tried way, or if a step
follows one of an untried way. Where a part has no working, as with a bare answer, note every way's
steps as omitted, so that the best one counts.

The tried way that earns the most points counts, and a tie goes to the name that's first by code
point. Marks earned in the other ways are *set aside*: they add no points, but they still meet needs.
A mark outside a part has its needs there met when all those in any one tried way were earned. It may
follow through from any tried way, as its `follows` allows.

    $ tmp/main score examples/quadratic.scheme examples/di.txt
    examples/di.txt
    B1     x² + 2x - 15 = 0      1/1  given: right result
    M1     Factorises              -  set aside: valid method; complete counts instead
    A1     x = 3                   -  withheld: wrong result
    N1     Completes the square  1/1  given: valid method
    N2     Takes the root        1/1  given: valid method
    C1     x = 3                 1/1  given: right result
    D3     Adds four sides       1/1  given: valid method
    A3     Perimeter is 16       1/1  given: follows through correctly from A1
    Total                        6/6

The sheet leaves out untried ways. If no way meets a mark's needs in a part, its reason names the
withheld ones in each tried way, as in `it needs M1 or N2`.

### A right answer beside a wrong way

A student is refused if a step would be implied in a way whose steps are all `omitted`, while another
way of that part has a step observed as `wrong`.

    M1 method   1 way roots factorise
    N1 method   1 way roots complete
    A1 accuracy 1 needs M1 N1 implies M1 N1

With `M1 wrong`, `N1 omitted` and `A1 correct`, only the marker knows where the answer came from, so
the refusal names the part and both ways, and asks. If it came from the wrong working, leave out the
omitted way's lines, which gives 0/2 here. If the student abandoned that working, leave out its way's
lines instead, which gives 2/2. This is the one case where adding `implies`, or another way's lines,
can newly get complete observations refused.

## The library

In your own project, run `stet add DIR SCOPE/marks`, where DIR is this folder and SCOPE is a name
that you choose, and then write `import SCOPE/marks`. It reads and prints nothing itself.
[marks.stet](marks.stet) lists its types and calls, and [examples/demo.stet](examples/demo.stet) is
a short program to start from.

| Call | Returns | Or fails with |
|-|-|-|
| `marks.Scheme.new(list)` | a checked `Scheme`, for any number of students | `BadScheme` |
| `marks.score(scheme, observations)` | a `Score`: its scheme, the total, and each mark's `Verdict` | `BadObservations` |
| `marks.read_marks(text)`, `marks.read_observations(text)` | the lists that those two take | `BadNotation` |
| `marks.mark_sheet(score)`, `marks.reason(kind, verdict)` | text for people | |

Each failure holds a list of cases, which you can match on or print. A `Score` can only come from
`score`. Its `is_given(id)`, `is_set_aside(id)`, `is_earned(id)`, `is_tried(id)` and `points(id)`
answer for one mark. One that's set aside or untried isn't given, and has 0 points. If the scheme has
no such mark, `points` panics and the others are false.

To put a `Mark` in a way, give it `way: Way { part: "roots", name: "factorise" }`. A score's
`counted_way(part)` names the way that counted, or is none if there's no such part. A mark of an
untried way has a verdict too, whose merit is `:untried`.

To let a `Mark` imply others, give it `implies: Set.of(["M1"])`. An implied mark's verdict has the
merit `:implied(results)`, which holds the ids of the results that implied it. A right answer beside a
wrong way fails with the problem `:implied_beside_wrong_way(omitted, wrong)`, which holds both `Way`s.

## What's proved

The proofs start from marks and observations as values, and end at the cells of the sheet. Reading
them from text, laying out the sheet and the command are only tested. So is marks.stet, which passes
each call on to the proved code.

**Schemes**

- A scheme is accepted exactly when it has marks, their ids differ, the ids that they name exist,
  all their points together fit in an `Int`, and it keeps the rules above for needs, follow-through,
  `implies` and ways. It then holds just the marks that the examiner gave. Which flaws a refusal
  lists is only tested.
- Full marks are the points of the marks that are in no part, and of any one way of each part.
- No accepted scheme is circular, and in none does a chain of needs lead from a mark to a result
  that it may follow.

**Observations**

- A student is scored exactly when the observations keep the rules in "Writing observations" and
  "Several ways to answer". None is ignored. A refusal lists at least one problem, and each one that
  it lists is real.
- A scored student's follow-through, traced back by any route, ends at a result that was observed as
  `wrong`.

**Marks**

- A mark is earned exactly when its needs are met, and its work is correct, follows through or is
  implied. For an accuracy mark, the scheme has to allow each wrong value that it follows. Needs in a
  part are met just when all those in one way were earned.
- An earned mark is given if it's in no part or its way counts. Otherwise it's set aside.
- Losing a mark loses every mark that needs it, down a chain of any length, unless one on the chain
  has another tried way to meet that need.
- The total is the points of the marks that were given. It falls short of full marks by the points
  of those that were withheld, once each, leaving out ways that don't count. It's never negative, or
  more than full marks.
- Permitted follow-through is earned exactly when its needs for method and dependent marks are met.
- A slip never costs a mark that may follow it, as long as the same ways were tried and the work at
  every other step is as good as without the slip, counting implied work as good. So a slip can
  still cost that mark, if it rests on an omitted method that only the right result would have
  implied. So can a wrong result that it doesn't follow, if its method needs that result.
- Wrong work earns nothing, and nor does omitted work that isn't implied. An answer that's scored,
  and is correct throughout, gets full marks, whichever ways it takes.

**Implied marks**

- A step is implied exactly when it's observed as omitted, and a result that `implies` it is observed
  as correct or as permitted follow-through. It earns its mark only if its own needs are met.
- A method that was seen to be wrong is never implied. An omitted method in another way still can
  be, but only if some step of that way isn't omitted.
- A scheme without `implies` implies nothing. That its sheets read the same as before there was such
  a clause isn't proved.
- Omitted work only ever earns a method or dependent mark, and only if an accuracy mark that needs it
  is observed as correct or as following through.
- Adding `implies` to a scheme, if it's still accepted, never lowers a student's total. Nor does it
  get them refused, except for a right answer beside a wrong way.

**Ways**

- Each part's counted way was tried, and no other tried way earned more, or as much with an earlier
  name. Marks are never given in two ways of a part, and no other choice of ways would score more.
- If a student is scored both before and after more observations are added, such as those of another
  way, the total doesn't fall.
- Nor does it rise, if a step in a part was observed as `wrong`, and what's added is just other ways
  of that part, wholly omitted.

**Reasons and the sheet**

- A verdict says what was observed: correct, wrong, omitted, followed through or untried. For an
  implied step, it names exactly the results that imply it.
- For follow-through, it names all the wrong values that were followed. If the scheme doesn't allow
  some of them, it names just those.
- A tried mark's verdict blames exactly those of its own needs that were withheld, but none in a part
  where its needs were met. If another way counts instead, it names that way.
- A score keeps the scheme that it was marked under. Its sheet has a row for each mark that isn't
  untried, in the examiner's order, and then the total. A row has the points that the mark added, or
  `-` if its way doesn't count, and the reason from its own verdict. A reason begins with "given",
  "set aside", "withheld" or "untried", whichever is true.

No scheme or observations can cause a missing key, a bad index or an overflow in this project's code.

**Checked on every call:** Stet's `graph` package puts steps in order, or finds a circle among them,
and isn't proved to do so. src/ordering.stet checks each of its answers, and panics if one is wrong.
So the rules above hold for every call that doesn't panic there, and that none does is only tested.
Checking that a mark doesn't need a result that it follows uses a search from the same package,
whose own claims are taken on trust.

**Only tested:** a plain model, on random input, checks the rest of each reason's words, where "or"
goes, the order of the results that imply a mark, how a cell's numbers are written, and that the
order of lines never changes a score. It checks the proved rules again too. Reading text is tested
on generated entries and by examples, including that a comma for a space never changes how a line is
read. That a student isn't refused for noting every way of a part as omitted, instead of one, is
tested on random input. The words of a refusal, which wrong way it names, the sheet's layout and
descriptions, and the command are tested by examples. Scripts check that another project can add the
library and call it.

There's no limit on size. Two million marks took about 12 seconds and up to 2.4 GB, with or without
`implies`, or 22 seconds and 2.6 GB in a million parts. Checking a scheme can be quadratic, if each
result in a long chain of needs is also followed: 20,000 such marks took 6 seconds.
