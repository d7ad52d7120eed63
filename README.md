# marks

A Stet library, with a small command, that turns an exam marker's observations into method, accuracy
and dependent marks, and keeps follow-through credit. `stet build` builds the command as tmp/main.

    $ tmp/main check examples/triangle.scheme
    ok: 6 marks, worth 7 points
    $ tmp/main score examples/triangle.scheme examples/ann.txt
    examples/ann.txt
    M1     Uses Pythagoras        1/1  given: valid method
    A1     Hypotenuse is 13       0/1  withheld: wrong result
    M2     Adds three sides       1/1  given: valid method
    A2     Perimeter is 30        1/1  given: follows through correctly from A1
    D3     Doubles the perimeter  1/1  given: valid method
    A3     Cost is exactly $60    0/2  withheld: the scheme doesn't allow follow-through from A2
    Total                         4/7

`score` takes a file for each student, and a bad one doesn't hold up the rest. The exit code is 1 if
a scheme or a student's observations were refused, 2 for a bad command line or an unreadable file,
and 3 if a sheet or the answer to `check` couldn't be written. If several apply, it's the highest.

## Writing a scheme

Each line is a mark: `ID KIND POINTS [needs ID...] [follows ID...] [: description]`. An id is any
word but `needs` and `follows`, and commas count as spaces. Lines that begin with `#` are comments,
so an id can't begin with `#`, and it can't hold a colon.

    M1 method    1                     : Uses Pythagoras
    A1 accuracy  1 needs M1            : Hypotenuse is 13
    M2 method    1                     : Adds three sides
    A2 accuracy  1 needs M2 follows A1 : Perimeter is 30
    D3 dependent 1 needs M2            : Doubles the perimeter
    A3 accuracy  2 needs D3            : Cost is exactly $60

| Kind | Rewards | Needs |
|-|-|-|
| `method` | a valid approach, even on a wrong value | nothing |
| `dependent` | the same | one or more marks of any kind |
| `accuracy` | a right result | a method or dependent mark, and perhaps others |

A mark is withheld unless all that it `needs` was given. `follows` lists the accuracy marks whose
wrong values an accuracy mark may follow through. A mark with `follows` can need only method and
dependent marks, and those mustn't need what it follows, or the slip would cost it after all. A
scheme is refused if it breaks these rules, or if `needs` and `follows` form a circle.

## Writing observations

Each line says what the student did at one mark's step, and may end with a colon and a remark.

| Line | The student |
|-|-|
| `M1 correct` | used a valid approach, or got the right result |
| `A1 wrong` | didn't |
| `M2 omitted` | didn't attempt the step |
| `A2 follows A1` | worked correctly from their own wrong value at A1 |

After `follows`, name each wrong value that the step used directly, and not the first slip behind
it. A student gets no score, and the problems are listed instead, if a step has no observation or
two that differ, if an id isn't in the scheme, if a step follows anything but a result that's
observed as `wrong` or `follows`, or if steps follow each other in a circle.

## The library

In your own project, run `stet add DIR SCOPE/marks`, where DIR is this folder and SCOPE is a name
that you choose, and then write `import SCOPE/marks`. It reads and prints nothing itself.
[marks.stet](marks.stet) lists its types and calls, and [examples/demo.stet](examples/demo.stet) is
a short program to start from.

| Call | Returns | Or fails with |
|-|-|-|
| `marks.Scheme.new(list)` | a checked `Scheme`, for any number of students | `BadScheme` |
| `marks.score(scheme, observations)` | a `Score`: its scheme, the total, and each mark's `Verdict` | `BadObservations` |
| `marks.read_marks(text)`, `marks.read_observations(text)` | the lists that those two take | `BadNotation` |
| `marks.mark_sheet(score)`, `marks.reason(kind, verdict)` | text for people | |

Each failure holds a list of cases, which you can match on or print. A `Score` can only come from
`score`. Its `is_given(id)` and `points(id)` answer for one mark. If the scheme has no such mark,
`is_given` is false and `points` panics.

## What's proved

The proofs start from marks and observations as values, and end at the cells of the sheet. They're
about the code in src/. That marks.stet passes each call on unchanged is only tested.

**Schemes**

- A scheme is accepted exactly when it has marks, their ids differ, the ids that they name exist,
  its points add up to an `Int`, and it keeps the rules in "Writing a scheme". It then holds just the
  marks that the examiner gave. Which flaws a refusal lists is only tested.
- No accepted scheme is circular, and in none does a chain of needs lead from a mark to a result
  that it may follow.

**Observations**

- A student is scored exactly when the observations keep the rules in "Writing observations". None
  is ignored. A refusal lists at least one problem, and each one that it lists is real.
- A scored student's follow-through, traced back by any route, ends at a result that was observed as
  `wrong`.

**Marks**

- A mark is given exactly when all that it needs was given, and its work is correct or follows
  through. For an accuracy mark, the scheme has to allow each wrong value that it follows.
- Losing a mark loses every mark that needs it, down a chain of any length.
- The total is the points of the marks that were given. It falls short of full marks by the points
  of those that were withheld, once each, and is never negative.
- Permitted follow-through is given exactly when its own method and dependent marks are, and losing
  a result that it follows can't cost it those. If two students' work is equally good at every step
  but those results, both get the mark or neither does. A method can still be lost by way of some
  other result, which is an open question in NOTES.md.
- Wrong or omitted work earns nothing, and an answer that's correct throughout gets every mark.

**Reasons and the sheet**

- A verdict says what was observed: correct, wrong, omitted or followed through. It names all the
  wrong values that were followed, or else just those that the scheme doesn't allow. It blames
  exactly those of the mark's own needs that were withheld.
- A score keeps the scheme that it was marked under. Its sheet has a row for each mark, in the
  examiner's order, with the points that the mark added to the total and the reason from its own
  verdict, and then that total. A reason begins with "given" or "withheld", whichever is true.

No scheme or observations can cause a missing key, a bad index or an overflow in this project's code.

**Checked on every call:** orders and circles come from a graph library, which makes no claim about
them. src/ordering.stet checks each answer, for a scheme or a student, and panics if it's wrong. All
that's said above about circles rests on that check, and covers the calls that don't panic. That the
library's answers pass is only tested. Its search of what a loss reaches is trusted to keep its own
claims.

**Only tested:** the rest of each reason's words, how a cell's numbers are written, and that the
order of lines never changes a score, against a plain model on random input. That model checks the
proved rules again. Reading text is tested on generated entries and by examples. The words of a
refusal, the sheet's layout and the command are tested by examples.

There's no limit on size, and two million marks took 8 seconds and 1.9 GB. Checking a scheme can be
quadratic, if each result in a long chain of needs is also followed: 20,000 such marks took 6
seconds.
