# marks

This program marks answers to math exam questions. An examiner writes a mark scheme, and a marker
notes what a student did at each step. The program then prints each mark with the reason that it was
given or withheld. A student who slips once, and works on correctly from the wrong value, keeps the
later marks wherever the scheme allows that *follow-through*.

It's a Stet library, with a small command that drives it.

## An example from start to end

Run `stet build` in this folder, which builds the command as tmp/main.

The examiner's scheme has a line for each mark, with its id, its kind and its points. Here A1 can
only be earned if M1 was, and A2 may be worked out from a wrong value at A1.

    $ cat examples/triangle.scheme
    # A right triangle has legs of 5 cm and 12 cm. Find (a) its hypotenuse, (b) its perimeter,
    # and (c) the cost of edging it at $2 a centimeter.
    M1 method    1                     : Uses Pythagoras
    A1 accuracy  1 needs M1            : Hypotenuse is 13
    M2 method    1                     : Adds three sides
    A2 accuracy  1 needs M2 follows A1 : Perimeter is 30
    D3 dependent 1 needs M2            : Doubles the perimeter
    A3 accuracy  2 needs D3            : Cost is exactly $60
    $ tmp/main check examples/triangle.scheme
    ok: 6 marks, worth 7 points

The marker's observations have a line for each step. Ann got the hypotenuse wrong, and then worked
correctly from her own value.

    $ cat examples/ann.txt
    M1 correct
    A1 wrong: took the root of 169 as 14
    M2 correct
    A2 follows A1: 31
    D3 correct
    A3 follows A2: $62

Her sheet shows that she keeps A2. She loses A3, where the scheme asks for the exact answer.

    $ tmp/main score examples/triangle.scheme examples/ann.txt
    examples/ann.txt
    M1     Uses Pythagoras        1/1  given: valid method
    A1     Hypotenuse is 13       0/1  withheld: wrong result
    M2     Adds three sides       1/1  given: valid method
    A2     Perimeter is 30        1/1  given: follows through correctly from A1
    D3     Doubles the perimeter  1/1  given: valid method
    A3     Cost is exactly $60    0/2  withheld: the scheme doesn't allow follow-through from A2
    Total                         4/7

`score` takes a file for each student, and a bad one doesn't hold up the rest. The exit code is 1 if
a scheme or a student's observations were refused, 2 for a bad command line or an unreadable file,
and 3 if a sheet or the answer to `check` couldn't be written. If several apply, it's the highest.

## How a mark is decided

A mark is *earned* if the work at its step is good, and the marks that it needs were earned. Work is
good if it's correct, or if it follows correctly from the student's own wrong values. For a result,
the scheme has to allow each of those values. Two later sections add to this: a right answer can
imply an omitted step, and a need can be met by any one way of answering.

An earned mark is *given*, unless it's *set aside* because another way of answering counts instead.
A mark that was tried and not earned is *withheld*, or lost. The total is the points of the marks
that were given. The order of a scheme's lines, or of the observations, never changes a score.

## Writing a scheme

Each line is a mark, with its clauses in any order:

    ID KIND POINTS [needs ID...] [follows ID...] [implies ID...] [way PART NAME] [: description]

| Kind | Rewards | Needs |
|-|-|-|
| `method` | a valid approach, even on a wrong value | nothing |
| `dependent` | the same | one or more marks of any kind |
| `accuracy` | a right result | a method or dependent mark, and perhaps others |
| `independent` | a bare result, like the usual "B" | nothing |

Apart from its needs and `implies`, an independent mark counts as an accuracy mark in every rule on
this page.

`follows` lists the accuracy marks whose wrong values an accuracy mark may follow through. A mark
with `follows` can need only method and dependent marks, and those mustn't need what it follows, or
the slip would cost it after all.

A scheme is refused if it breaks these rules, or if `needs` and `follows` form a circle. It's also
refused if it has no marks, uses an id twice or names a mark that it doesn't have. Points are whole
numbers from 1 up, and all of them together have to fit in a 64-bit `Int`.

An id, a part or a way's name is any word but `needs`, `follows`, `implies` and `way`, and can't hold
a colon. Lines that begin with `#` are comments, so an id can't begin with `#`.

## Writing observations

Each line says what the student did at one mark's step, and may end with a colon and a remark.

| Line | The student |
|-|-|
| `M1 correct` | used a valid approach, or got the right result |
| `A1 wrong` | didn't |
| `M2 omitted` | didn't attempt the step |
| `A2 follows A1` | worked correctly from their own wrong value at A1 |

After `follows`, name each wrong value that the step used directly, and not the first slip behind
it. A student gets no score, and the problems are listed instead, if a step has no observation or
two that differ, if an id isn't in the scheme, if a step follows anything but a result that's
observed as `wrong` or `follows`, or if steps follow each other in a circle.

## Commas and colons

In schemes and observations alike, commas before a line's colon count as spaces. So a spreadsheet's
row `,#M2,method,1` is a comment, and `,,` is a blank line, which is skipped.

A full-width `：` (U+FF1A) counts as a colon too, but no other look-alike does. A line's first colon
of either kind begins its description or remark, and later ones stay as written.

## A right answer that implies its method

An accuracy mark's `implies` lists method and dependent marks from its own `needs`. A scheme with any
other use of it is refused.

    M1 method   1
    A1 accuracy 1 needs M1 implies M1

If A1 is observed as `correct`, or as follow-through that the scheme allows, then `M1 omitted` earns
its mark, as `given: implied by A1`. That holds even if A1 is withheld for another need. If several
results imply a mark, its reason names them all, in the order of the scheme's lines.

An implied mark meets needs and counts towards its way. Its own needs still apply, so an implied
dependent mark can show `withheld: implied by A2; it needs M1, which was withheld`. Only a step
that's observed as `omitted` is implied: a wrong one stays wrong, one with no observation is still
missing, and an untried way stays untried.

A wrong result implies nothing, so follow-through is lost with an omitted method that only the slipped
result would have implied. To credit the method there, have the later result need and imply it too:

    M1 method    1
    A1 accuracy  1 needs M1 implies M1
    D2 dependent 1 needs M1
    A2 accuracy  1 needs M1 D2 implies M1 follows A1

`M1 omitted`, `A1 wrong`, `D2 correct` and `A2 follows A1` then get 3/4. If A2 only needed D2, and
implied nothing, they would get 0/4.

## Several ways to answer

A part of a question may be answered in several ways. Marks with the same `way PART NAME` form one
way of answering that part, and full marks count each part once.

    $ cat examples/quadratic.scheme
    # A rectangle is 2 cm longer than it's wide, and its area is 15. Find its perimeter.
    B1 independent 1                                         : x² + 2x - 15 = 0
    M1 method      1 way roots factorise                     : Factorises
    A1 accuracy    2 way roots factorise needs M1 follows B1 : x = 3
    N1 method      1 way roots complete                      : Completes the square
    N2 dependent   1 needs N1 way roots complete             : Takes the root
    C1 accuracy    1 needs N2 way roots complete follows B1  : x = 3
    D3 dependent   1 needs M1 N2                             : Adds four sides
    A3 accuracy    1 needs D3 follows A1 C1                  : Perimeter is 16

The checks above cover all marks together, whatever their ways. A scheme is also refused if a part
has only one way, if its ways differ in points, if a mark needs or follows one in another way of its
own part, or if a mark outside a part needs marks in some of its ways but not in all.

A way is *tried* if any of its steps has an observation, even `omitted`. All its steps then need
one, while an untried way's need none. A student is refused if a part has no tried way, or if a step
follows one of an untried way. Where a part has no working, as with a bare answer, note every way's
steps as omitted, so that the best one counts.

The tried way that earns the most points counts, and a tie goes to the name that's first by code
point. Marks earned in the other ways are *set aside*: they add no points, but they still meet needs.
A mark outside a part has its needs there met when all those in any one tried way were earned. It may
follow through from any tried way, as its `follows` allows.

Di tried both ways, and got the wrong root by factorising.

    $ cat examples/di.txt
    B1 correct
    M1 correct
    A1 wrong: took x = 5
    N1 correct
    N2 correct
    C1 correct
    D3 correct
    A3 follows A1: 24
    $ tmp/main score examples/quadratic.scheme examples/di.txt
    examples/di.txt
    B1     x² + 2x - 15 = 0      1/1  given: right result
    M1     Factorises              -  set aside: valid method; complete counts instead
    A1     x = 3                   -  withheld: wrong result
    N1     Completes the square  1/1  given: valid method
    N2     Takes the root        1/1  given: valid method
    C1     x = 3                 1/1  given: right result
    D3     Adds four sides       1/1  given: valid method
    A3     Perimeter is 16       1/1  given: follows through correctly from A1
    Total                        6/6

The sheet leaves out untried ways. If no way meets a mark's needs in a part, its reason names the
withheld ones in each tried way, as in `it needs M1 or N2`.

### A way that would be implied beside a wrong one

A student is refused if a step would be implied in a way whose steps are all `omitted`, while another
way of that part has a step observed as `wrong`.

    M1 method   1 way roots factorise
    N1 method   1 way roots complete
    A1 accuracy 1 needs M1 N1 implies M1 N1

With `M1 wrong`, `N1 omitted` and `A1 correct`, only the marker knows where the answer came from, so
the refusal names the part and both ways, and asks. If it came from the wrong working, leave out the
omitted way's lines, which gives 0/2 here. If the student abandoned that working, leave out its way's
lines instead, which gives 2/2. This is the one case where adding `implies`, or another way's lines,
can newly get complete observations refused.

## The library

In your own project, run `stet add DIR SCOPE/marks`, where DIR is this folder and SCOPE is a name
that you choose, and then write `import SCOPE/marks`. It reads and prints nothing itself.
[marks.stet](marks.stet) lists its types and calls, and [examples/demo.stet](examples/demo.stet) is
a short program to start from.

| Call | Returns | Or fails with |
|-|-|-|
| `marks.Scheme.new(list)` | a checked `Scheme`, for any number of students | `BadScheme` |
| `marks.score(scheme, observations)` | a `Score`: its scheme, the total, and each mark's `Verdict` | `BadObservations` |
| `marks.read_marks(text)`, `marks.read_observations(text)` | the lists that those two take | `BadNotation` |
| `marks.mark_sheet(score)`, `marks.reason(kind, verdict)` | text for people | |

Each failure holds a list of cases, which you can match on or print. A `Score` can only come from
`score`. Its `is_given(id)`, `is_set_aside(id)`, `is_earned(id)`, `is_tried(id)` and `points(id)`
answer for one mark. One that's set aside or untried isn't given, and has 0 points. If the scheme has
no such mark, `points` panics and the others are false. The field `earned` is the total, so it leaves
out marks that were set aside, though `is_earned` is true of those.

To put a `Mark` in a way, give it `way: Way { part: "roots", name: "factorise" }`. A score's
`counted_way(part)` names the way that counted, or is none if there's no such part. A mark of an
untried way has a verdict too, whose merit is `:untried`.

To let a `Mark` imply others, give it `implies: Set.of(["M1"])`. An implied mark's verdict has the
merit `:implied(results)`, which holds the ids of the results that implied it. A way that would be
implied beside a wrong one is reported as the problem `:implied_beside_wrong_way(omitted, wrong)`,
which holds both `Way`s.

## What's proved

These hold for every scheme and every student, from the point where their lines have been read to
the cells of the sheet.

- **Just the right schemes are accepted.** A scheme is accepted exactly when it keeps the rules on
  this page, so none is circular, and no mark needs a result that it may follow, even through other
  marks. It then holds just the examiner's marks, and full marks count each part once.
- **Nobody is scored on a guess.** A student is scored exactly when the observations keep the rules
  on this page, and none is ignored. Their follow-through always goes back to a result that was seen
  to be wrong. A refusal lists at least one problem, and each one is real.
- **Marks are earned, implied, given and set aside just as this page says.** Wrong work earns nothing
  and is never implied, though an omitted method in another way can be, if that way isn't all
  omitted. Omitted work only ever earns a method or dependent mark, and only when it's implied.
- **A lost mark carries through, and costs once.** Every mark that needs it is lost too, down a chain
  of any length, unless another tried way meets the need. The total falls short of full marks by the
  points of each withheld mark, leaving out ways that don't count. It's never negative or above full
  marks, and a scored answer that's correct throughout gets full marks, whichever ways it takes.
- **Follow-through survives the slip.** Where it's allowed, it's earned exactly when its needs for
  method and dependent marks are met. The slip never costs it, if the same ways were tried and every
  other step's work is as good as without the slip, counting implied work as good. So it can still
  be lost with an omitted method that only the right result would have implied, or with a wrong
  result that its method needs and that it doesn't follow.
- **The best way counts.** Marks are never given in two ways of a part, no other choice of ways would
  score more, and a tie goes by name.
- **More evidence never costs marks.** If a student is scored both before and after observations are
  added, the total doesn't fall. Nor does it rise, if a step in a part was wrong and what's added is
  just other ways of that part, wholly omitted.
- **Adding `implies` never costs marks.** If the scheme is still accepted, no total falls, and nobody
  is newly refused, except for a way that would be implied beside a wrong one. A scheme without
  `implies` implies nothing, but it isn't proved that its sheets read as they did before there was
  such a clause.
- **The sheet tells the truth.** It has a row for each tried mark of the scheme that was used, in the
  examiner's order, and then the total. A row has the points that the mark added, or `-` if its way
  doesn't count. Its reason begins with the true outcome, and is made from the true facts: what was
  observed, which results implied the step, which wrong values were followed or weren't allowed,
  which withheld needs are to blame, and which way counts instead. Putting those facts into words is
  only tested.
- **No input causes a missing key, a bad index or an overflow** in this project's code.

The proofs lean on Stet's `graph` package in two places. It puts steps in order or finds a circle,
and isn't proved to do so. Its answer is checked on every call, and the program panics if that's
wrong. So the rules above hold for every call that doesn't panic there, and that none does is only
tested. The package's search also finds whether a mark needs a result that it follows, and its own
claims about that search are taken on trust.

## What's only tested

- Reading text is tested by examples and on generated lines, including that a comma for a space never
  changes how a line is read.
- A slow, plain model is compared with the library on random input. It checks the rest of each
  reason's words, where "or" goes, the order of the results that imply a mark, how a cell's numbers
  are written, and that the order of lines never changes a score. It also checks the proved
  rules again.
- Random input also checks that a student isn't refused for noting every way of a part as omitted,
  instead of one.
- Examples test which flaws a refused scheme lists, the words of a refusal, which wrong way it names,
  the sheet's layout and descriptions, and the command. They also cover marks.stet, which passes each
  call on to the proved code.
- Scripts check that another project can add the library and call it.

## Size

There's no limit on size. Two million marks took about 12 seconds and up to 2.4 GB, with or without
`implies`, or 22 seconds and 2.6 GB in a million parts.

Checking a scheme takes quadratic time if many marks rest on many results that are followed. Two
shapes are known to do that:

- Each result in a long chain of needs is also followed. With 20,000 marks, that took 6 seconds.
- One mark needs 10,000 followed results, and 10,000 marks need that one. That took about 7 seconds.
