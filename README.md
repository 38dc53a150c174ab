# Same Name, Same Author
Steps through the merges that group papers into author profiles, to expose the one weak link that
fused two different researchers. It runs full-screen, in a terminal of 80 by 24 or more.

    stet build
    tmp/main                    # opens the made-up sample
    tmp/main src/sample.csv     # opens a file of records
    tmp/main src/sample.csv --marks marks.csv --out profiles.csv

In the sample, a kelp ecologist and a cryptographer have been rolled into one profile.

1. Press `e` to see the final profiles. Wei Chen and Wen Chen share one.
2. Press Home, Space, ↓ and Space to pick P01 and P02. The chain of links between them appears:

       P01 ─93─ P03 ─52─ P06 ─72─ P11 ╳44╳ P10 ─63─ P07 ─64─ P05 ─92─ P02

3. Press `j` to jump to the merge that joined them. It rests on a paper that Wen signed "W. Chen"
   while visiting Wei's university.
4. Press `d` to mark them as different people, and `r` to replay.
5. Press `q`. Your marks and the corrected profiles are printed. No file is changed.

To join the pieces of someone who moved or changed name, pick two of their papers, such as P14 and
P15, and press `m`. Such marks merge first, oldest first, whatever the names, and a chain draws them
as `═══`. The same key takes a mark away, and `u` takes away the latest. An `m` or `d` is refused if
same-person marks alone would then join two papers that are marked as different.

← and → step through the merges, `/` finds a paper, and `?` lists every key. Any key stops a
replay, and `d`, `m` and `u` then change no mark.

## Keeping the corrections
Nothing is written without these options. No two of their files and the records may be one file.

`--marks FILE` is read at the start, if it's there, and saved at each change. Every paper needs an
id of its own. The file has a row for each mark, oldest first:

    a,b,mark
    P01,P02,different
    P14,P15,same

An id there names a paper if their ids are the same, once these two things are set aside from each:
- The case of the letters A to Z.
- One leading `https://doi.org/` or `doi:`, in any case, if something follows it.

So `10.5555/kelp.01`, `DOI:10.5555/KELP.01` and `https://doi.org/10.5555/Kelp.01` count as one, and
so do `p01` and `P01`. No other difference is overlooked, so `P1`, `doi.org/P01`,
`http://doi.org/P01` and `doi:doi:P01` don't name P01. Repeats, clashes and a paper paired with
itself go by the same comparison. An old row keeps its spelling, and all else has the records' ids.

With `--marks`, records in which two ids count as one, such as `ab` and `AB`, are refused, with the
later line and both ids. Without it they're two papers. Rows that count as one are one mark, so if
an older marks file has rows for two papers such as `P01` and `p01`, rename one of those papers, in
the records and in its rows.

A mark that names an absent id waits in its place, and the list of marks says how many wait. A bad
row, or a mark that the earlier ones would have refused, stops the start with its line. A change
that can't be saved is refused. So is any change after another run or an editor has changed the
file, until you start again.

`--out FILE` is replaced on `q`, but not on Ctrl-C. It has the columns `id`, `name` and `profile`,
which is the id of the first paper in that paper's final profile. If it can't be written, the
summary is still printed, and the exit code is 1. Cells are written as they are, so a spreadsheet
would take an id or a name that begins with `=` for a formula.

An ordinary file is replaced only if it's empty or its first line is `id,name,profile`, with any
line ending, and with or without a byte order mark. Any other stops the start. If one appears
later, `q` leaves it alone, and fails like any other write.

## Records
A file is UTF-8 CSV with a row for each paper. It needs the columns `name`, `coauthors` (separated
by semicolons), `institution` and `year`, and may have `id` and `title`. Only the name has to be
filled in. Write it as `Wei Chen`, `W. Chen` or `"Chen, Wei"`. Without a comma the last word is
the surname. A suffix (Jr, Sr, II, III or IV) and a closing `et al.`, `(et al.)` or `[et al.]` are
understood. So that an author list can be pasted in, a leading `and` or `&` before a space is set
aside from any name, in any case, and so are any closing commas, `*`, `†` and `‡`.

In any script, a lone letter with a dot after it is an initial, as in `र. शर्मा`. Without the dot, a
letter that has no capital is a whole name, as in `"陈, 伟"`.

A blank line, or a row of nothing but commas and spaces, is skipped, as it is in a marks file. A
line break inside a cell is drawn as a space.

A file is refused, with the line to mend, if an author or coauthor is written like `Chen W` or has
two commas or more, or if an author is a placeholder such as `Anonymous` or `N/A`. A coauthor who
could be the paper's own author is ignored.

| Two papers have | Points |
|-|-|
| the same full name | 25 |
| or names that could be the same, as W. Chen and Wei Chen, or with a suffix on just one | 15 |
| a coauthor in common | 20 each |
| the same institution | 20 |
| the same year | 10, less 1 for each year apart, down to 0 |

Two papers are linked if they score 40 or more and their names don't conflict. Two profiles score
what the strongest link between them scores. A merge is permitted if there's such a link, and it
wouldn't join papers that are marked as different. A same-person mark is a link too, which needs no
points and outranks every score.

Every two papers with one surname are compared, coauthor by coauthor. 10,000 of them load in about
4 seconds, or 14 if each has 20 coauthors, and 1,200 with 3,000 coauthors each take nearly a minute.
3,000 that are all linked to each other take about 200 MB. With ten papers to a surname, 800,000
load in about 3 seconds and take 600 MB. With 26,000 marks on those, a new mark takes under a
second, and the order of the marks makes no difference to the time.

## Limits
The input can't settle these, so they get no warning:
- `JP Smith` is a full name, which conflicts with John Paul Smith. Write `J. P. Smith`.
- A short form of more than one letter, such as `Yu.` or `रा.`, is a full name too, which conflicts
  with Yuri or राम. Write `Y.` or `र.`.
- An initial is the first letter as it's written, so `ส.` conflicts with the Thai name `เสรี`, whose
  vowel comes first.
- `Chen WM` has the surname WM. Write `"Chen, W. M."`.
- `Wei Chen1` has the surname Chen1, `"Chen*, Wei"` has Chen*, and `Chen Wei` has Wei. So none of
  them is taken for Wei Chen, and each earns points as that author's coauthor.
- The coauthors `"Al Roy, Bo Li"` are one person, as are `Al Roy and Bo Li`. Put a semicolon between
  them.
- A surname of several words needs its comma, among coauthors too. `Jo van der Berg` has the surname
  Berg, so it isn't taken for `"van der Berg, Jo"`, and earns points as that author's coauthor.
- `Smith Jr.`, `John Smith PhD` and `John Smith (Jr)` have their last word as the surname.

A long id, such as a DOI, is shortened to its end, which may be just five characters. So ids that
end alike can look alike. The selected paper's line has as much of its id as the screen can hold,
and the summary has whole ids.

## What's proved
These hold for any papers and any marks:
- Each paper is in exactly one profile at every step, and has exactly one row in the list.
- Papers marked as by different people are never in one profile, even through a chain of merges. No
  bracket in the list goes around papers from two profiles.
- Papers marked as by the same person always end in one profile.
- Same-person marks merge first, oldest first. Then the highest-scoring permitted merge always goes
  first, and merging goes on until none is left.
- Marks aside, two papers are linked just when their names don't conflict and they have 40 points by
  the table above, and the link has those points. No such link is missed, and no other is invented.
- Without a mark, two linked papers always share a surname, and also a coauthor or an institution.
- Names with different suffixes conflict. Otherwise, names with one surname conflict only if two of
  their given names differ, and neither is the other's initial.
- Two names are the same in full only if they have the same suffix or none, and all the same letters
  in their given names. Initials alone, written as in `J. P. Smith`, never count as a full name.
- A coauthor earns points only if the name, as it was read, conflicts with that of the paper's own
  author.
- The runner-up is the best other merge that was permitted, and there is one whenever there can be.
- A jump goes to the first step at which the two picked papers share a profile. If there's none, the
  step doesn't change.
- Marking two papers adds just that mark, or takes just that one away. Undo takes away just the
  latest, and no other command changes the marks.
- A change is refused only if it can't be saved, or if same-person marks alone would then join two
  papers that are marked as different. In that second case, the notice names those two. A refused
  change leaves the same marks in force.
- With a marks file, a change is accepted only once its save has succeeded.
- The marks in force are just those of the file's rows that don't wait, in their order. A change
  leaves every other row in its place, including those that wait. This is about the rows that are
  kept when the file is read. A row that's taken for a repeat isn't, and the next save deletes it.
- A marks file is never opened for records in which two ids count as one.
- An id in the marks file is compared with the papers' ids without the case of A to Z and one
  prefix, and nothing else is overlooked. The paper that matches is found, and no other ever is.
- Respelling the papers' ids doesn't change which paper an id finds.
- The rows, merge, runner-up and blocked links that the screen is drawn from are always those of the
  current step and the current marks.
- The link that a mark blocks is the strongest between its two papers' profiles.
- The profiles chosen for the summary are just the final ones that hold a marked paper.
- The paper chosen for the output's `profile` is the first one in that paper's final profile.
- The output is written only once the file that's then in its place has passed a check, and no file
  is written in any other way but by saving a mark. Which files pass that check is only tested, and
  one that appears between the check and the end of the write is missed.

The proofs begin once names have been split, and stop at the values that are drawn or printed. A
misread name can still fuse two people, as those under Limits can. These are only tested:
- Reading the file, splitting a name, setting aside its "and", closing signs, suffix and "et al.",
  and which names are refused. So it's only tested that none of those is taken for part of a name.
- What counts as an initial or a placeholder, which spellings are the same name or institution, and
  that every coauthor who can't be the author is kept. Names that are the same in full get 25 points
  and not 15, but that's only tested too.
- The text of the marks file and the output, and so that reopening gives the same marks and merges,
  and that the output has each paper once. Which rows wait, repeat or are refused, and where.
- That a row's mark is on the two papers that its ids find, and so that a respelled export gives the
  same marks and merges, and that one which lacks some papers loses no mark.
- That a kill, a power cut, a failing disk or a second run loses no accepted mark and leaves no half
  of a marks file. When the output is written, and which names are one file.
- The order of ties, the chain between two picks, and the step that a mark or a replay goes to.
- That a profile is never split over two brackets, and the colors of a merge's two sides.
- Which command each key runs, and that none changes a mark during a replay. Which papers are
  picked, finding a paper, and all the text of the screen and the summary, including that a long id
  keeps its end.

A plain model, which scores papers by itself and keeps its own list of the curator's marks, is
compared with the merges, the summary, the output and the screen, on generated records and keys.

Nothing is proved about speed. Nor is it proved that the program never panics. That a step, a row
or a marked paper exists is checked at run time, and a key that failed such a check would be undone.
