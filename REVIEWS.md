# Reviews

## 2027-01-06, at b32d466: no bug found

**Tried**

- 4,000 random schemes with ways, follow-through and `implies`, through the built command, against a
  separate model. Lines and clauses were shuffled, and observations repeated. The two refused the
  same 1,211 schemes, and agreed on the points, outcomes, blamed needs and implying results of all
  27,890 sheets.
- Odd text and files: keywords and `Total` as ids, control characters, stray colons and commas, the
  largest points, files that are empty, cut short, joined or not UTF-8, links, pipes, a sheet given
  as input, bad students among good ones, and a full disk.
- Size: two million marks with `implies` took 10 s and 2.4 GB. A circle of 100,000 marks, as many
  tied ways or followed values, and 20,000 students each took under a second.
- The library, added to a new project, with empty and unusual ids and a tie between non-ASCII names.

**For the owner to decide**

These could cost or gain a student marks, most likely first. Each follows README.md or NOTES.md, so
none counts as a bug. A `/` separates lines.

1. **Work done wholly in the head can still get nothing.** The scheme is `M1 method 1` /
   `D2 dependent 1 needs M1` / `A2 accuracy 1 needs D2 implies D2`. `M1 omitted` / `D2 omitted` /
   `A2 correct` gets 0/3, though the ticket says that each implied mark is earned. It gets 3/3 if A2
   needs and implies M1 too.
2. **One slip can cost every mark, follow-through included.** The scheme is `M1 method 1` /
   `A1 accuracy 1 needs M1 implies M1` / `D2 dependent 1 needs M1` /
   `A2 accuracy 1 needs D2 follows A1`. With `M1 omitted` and `D2 correct`, two right results get
   4/4, but `A1 wrong` / `A2 follows A1` gets 0/4. The cure in NOTES.md, that A2 imply M1, is refused
   here until A2 also needs M1, and then gives 3/4. `check` warns of neither this nor 1.
3. **A lucky answer after a wrong method can get full marks.** The scheme is `M1 method 1 way r f` /
   `N1 method 1 way r c` / `A1 accuracy 1 needs M1 N1 implies M1 N1`. `M1 wrong` / `A1 correct` gets
   0/2. A marker who fills in every line adds `N1 omitted`, and the same work gets 2/2.
4. **A bare answer's score depends on which way the marker calls omitted.** Take the scheme of 3,
   with A1 implying only M1. `A1 correct` alone is refused, with the advice to "note one way's steps
   as omitted". Choosing M1 gives 2/2, and choosing N1 gives 0/2. NOTES.md doesn't list this one.
5. **A result that's withheld as lucky still implies other methods.** If A1 needs and implies the
   methods M1 and M2, then `M1 wrong` / `M2 omitted` / `A1 correct` gives M2, for 1/3.
6. **A damaged file is scored if it still reads as whole,** since a last line needs no line break.
   `B3 follows B1 B2`, cut short after B1, earns a mark that may follow only B1. If a file that ends
   in `M1 correct: fine`, with no line break, is joined to one that begins `M1 wrong`, the remark
   hides the contradiction and M1 is given.

Two more affect no score. A tab inside a description, as in text pasted from a numbered list, prints
as U+FFFD. The quadratic check that README.md names took 5 s for 20,000 marks and 20 s for 40,000,
but under 0.1 s for 1,000.

**What's called proved**

Each rule that README.md calls proved has claims that say as much. But its words on follow-through
and on wrong methods could be read as ruling out 2 and 3, and it didn't say that unchanged sheets
for a scheme without `implies` are unproved. The next commit rewrites those.
