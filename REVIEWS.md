# Reviews

## 2027-01-06, at b32d466: no bug found

**Tried**

- 4,000 random schemes with ways, follow-through and `implies`, through the built command, against a
  separate model. Lines and clauses were shuffled, and observations repeated. The two refused the
  same 1,211 schemes, and agreed on the points, outcomes, blamed needs and implying results of all
  27,890 sheets.
- Odd text and files: keywords and `Total` as ids, control characters, stray colons and commas, the
  largest points, files that are empty, cut short, joined or not UTF-8, links, pipes, a sheet given
  as input, bad students among good ones, and a full disk.
- Size: two million marks with `implies` took 10 s and 2.4 GB. A circle of 100,000 marks, as many
  tied ways or followed values, and 20,000 students each took under a second.
- The library, added to a new project, with empty and unusual ids and a tie between non-ASCII names.

**For the owner to decide**

These could cost or gain a student marks, most likely first. Each follows README.md or NOTES.md, so
none counts as a bug. A `/` separates lines.

1. **Work done wholly in the head can still get nothing.** The scheme is `M1 method 1` /
   `D2 dependent 1 needs M1` / `A2 accuracy 1 needs D2 implies D2`. `M1 omitted` / `D2 omitted` /
   `A2 correct` gets 0/3, though the ticket says that each implied mark is earned. It gets 3/3 if A2
   needs and implies M1 too.
2. **One slip can cost every mark, follow-through included.** The scheme is `M1 method 1` /
   `A1 accuracy 1 needs M1 implies M1` / `D2 dependent 1 needs M1` /
   `A2 accuracy 1 needs D2 follows A1`. With `M1 omitted` and `D2 correct`, two right results get
   4/4, but `A1 wrong` / `A2 follows A1` gets 0/4. The cure in NOTES.md, that A2 imply M1, is refused
   here until A2 also needs M1, and then gives 3/4. `check` warns of neither this nor 1.
3. **A lucky answer after a wrong method can get full marks.** The scheme is `M1 method 1 way r f` /
   `N1 method 1 way r c` / `A1 accuracy 1 needs M1 N1 implies M1 N1`. `M1 wrong` / `A1 correct` gets
   0/2. A marker who fills in every line adds `N1 omitted`, and the same work gets 2/2.
4. **A bare answer's score depends on which way the marker calls omitted.** Take the scheme of 3,
   with A1 implying only M1. `A1 correct` alone is refused, with the advice to "note one way's steps
   as omitted". Choosing M1 gives 2/2, and choosing N1 gives 0/2. NOTES.md doesn't list this one.
5. **A result that's withheld as lucky still implies other methods.** If A1 needs and implies the
   methods M1 and M2, then `M1 wrong` / `M2 omitted` / `A1 correct` gives M2, for 1/3.
6. **A damaged file is scored if it still reads as whole,** since a last line needs no line break.
   `B3 follows B1 B2`, cut short after B1, earns a mark that may follow only B1. If a file that ends
   in `M1 correct: fine`, with no line break, is joined to one that begins `M1 wrong`, the remark
   hides the contradiction and M1 is given.

Two more affect no score. A tab inside a description, as in text pasted from a numbered list, prints
as U+FFFD. The quadratic check that README.md names took 5 s for 20,000 marks and 20 s for 40,000,
but under 0.1 s for 1,000.

**What's called proved**

Each rule that README.md calls proved has claims that say as much. But its words on follow-through
and on wrong methods could be read as ruling out 2 and 3, and it didn't say that unchanged sheets
for a scheme without `implies` are unproved. The next commit rewrites those.

## 2027-01-06, at f739784: one small bug

This review looked where the one above didn't. A `/` separates lines.

**Bug: after a leading comma, a comment is read as a mark**

- **Input:** the scheme `M1 method 1` / `,#M2 method 1`, and the student `M1 correct` / `,#M2 wrong`.
  A spreadsheet with an empty first column exports such lines, if a row is commented out.
- **Right answer:** 1/1, as with a space in place of each comma, or else a refusal of the scheme's
  line 2. README.md says that commas count as spaces, and that an id can't begin with `#`.
- **What it did:** `check` prints `ok: 2 marks, worth 2 points`. The sheet has a row for `#M2` and a
  total of 1/2, with exit code 0. A student with just `M1 correct` is refused, because "#M2 has no
  observation". The library's `read_marks` and `read_observations` do the same.

**Tried, with nothing else wrong**

- The words of refusals, which aren't proved. Of 20,000 random schemes, 15,993 were refused, with 17
  kinds of flaw. Each message was true of its scheme, and each circle was a real one.
- Every mix of correct, wrong, omitted, untried and permitted follow-through from one value, on 120
  small schemes, half with ways. On all 14,177 sheets the rows add up to the total. Correcting a
  step never lowered it, and permitted follow-through scored the same as correct work.
- Text from spreadsheets, wide and combining characters, direction marks, doubled byte-order marks,
  odd ways to write points, and `and`, `or` and `correct` as ids.
- The command: files named like its own words or not in UTF-8, closed and slow output, a full
  standard error, 20,000 complaints at once, and signals during a long run.
- Other large shapes: one mark that needs 20,000 parts, two ways of 20,000 marks, and a very long
  description. Each took under a second.
- The library: 60,000 tasks on one scheme, changing a list after its scheme was made, asking about
  each of 200,000 marks, and printing each failure. slow/add.sh passes.

**For the owner to decide**

None of these breaks a written rule, so none counts as a bug.

1. **Follow-through from a value that the student didn't write down is refused.** With `A1 omitted` /
   `A2 follows A1` there's no score, even if the scheme allows it. The marker has to note `A1 wrong`
   for a result that they never saw, much as they once did for methods.
2. **A value from an invalid method can be followed on another way's credit.** Say that A1 needs M1
   in one way, N1 is in the other, and A3 has `needs M1 N1 follows A1`. Then `M1 wrong` / `A1 wrong` /
   `N1 correct` / `A3 follows A1` gives A3, though the way that met its need led to no value.
3. **A colon in the wrong place silently changes a score.** `A1 correct: follows B1` is a right
   result, even where following B1 isn't allowed. In `A1 accuracy 1 needs M1 : Area is 30 needs M2`,
   the second need is just description, so A1 is given after `M2 wrong`.
4. **A full-width colon, as typed in Chinese or Japanese, becomes part of a way's name.** The scheme
   `M1 method 1 way r f：分解` / `B1 independent 1 way r f：答案`, with a like pair for way `c`, is
   accepted as four ways. `M1 correct` / `B1 wrong` gets 1/1, where plain colons give 1/2.

Four more affect no score. A line of only commas, as from a spreadsheet's empty row, gets its file
refused. A form feed on a line of its own puts later line numbers one ahead of an editor's. Files
whose names differ only in a byte that isn't UTF-8 get the same heading. And the check is quadratic
without a long chain too: if one mark needs 20,000 followed results, and 20,000 marks need that one,
it takes 27 s.
