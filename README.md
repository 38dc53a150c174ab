# Same Name, Same Author
This program helps the curator of a database of papers find out why two researchers were rolled into
one author profile, and put that right. It merges the papers into profiles one step at a time, and
shows the evidence for each merge. You find the weak link, mark two papers as by different people,
and get the corrected profiles. It runs full-screen, in a terminal of 80 by 24 or more.

You can rely on three rules, which are [proved](#whats-proved-and-whats-only-tested):
- Each paper is in exactly one profile at every step.
- Papers that you mark as by different people never end up together, even through a chain of merges.
- After any merges that you ask for, the highest-scoring permitted merge always goes first.

## An example
In these four records, Wen Chen signed a paper "W. Chen" while visiting Wei Chen's university.

```sh
stet build
cd tmp
cat > records.csv <<END
id,name,coauthors,institution,year
A,Wei Chen,Marta Ilves,Skerry Lab,2009
B,Wen Chen,Priya Nair,Kestrel Tech,2015
C,Wei Chen,Marta Ilves,Alder University,2014
D,W. Chen,Priya Nair,Alder University,2015
END
./main records.csv --marks marks.csv --out profiles.csv
```

1. Press `e` to see the final profiles. All four papers are in one.
2. Press Home, Space, ↓ and Space to pick A and B. The chain of links between them appears, with the
   weakest one crossed: `A ─50─ C ╳44╳ D ─45─ B`.
3. Press `j` to jump to the merge that joined them, and see its evidence and its runner-up.
4. Press `d` to mark A and B as by different people, and `r` to replay the merges.
5. Press `q` to quit. Your marks and the profiles that they corrected are printed.

Your mark is now in marks.csv, and the same command will start with it next time:

    a,b,mark
    A,B,different

The corrected profiles are in profiles.csv, where each is called by the id of its first paper:

    id,name,profile
    A,Wei Chen,A
    B,Wen Chen,B
    C,Wei Chen,A
    D,W. Chen,B

With no arguments, `./main` opens a made-up sample of 16 papers. The same keys work there, and part
a kelp ecologist from a cryptographer.

## Other keys
← and → step through the merges, `/` finds a paper, and `?` lists every key. Any key stops a replay,
and `d`, `m` and `u` then change no mark.

To join the pieces of someone who moved or changed name, pick two of their papers and press `m`.
Such marks merge first, oldest first, whatever the names, and a chain draws them as `═══`. Pressing
`d` or `m` again takes that mark away, and `u` takes away the latest. An `m` or `d` is refused if
same-person marks alone would then join two papers that are marked as different.

## The records
The records are a UTF-8 CSV file with a row for each paper, which stands for one of its authors. The
file needs the columns `name`, `coauthors` (separated by semicolons), `institution` and `year`, and
may have `id` and `title`. Only the name has to be filled in. Empty rows are skipped, and a line
break inside a cell is shown as a space.

Write a name as `Wei Chen`, `W. Chen` or `"Chen, Wei"`. Without a comma, the last word is the
surname. A suffix (Jr, Sr, II, III or IV) is understood. You can paste in an author list, since a
leading `and` or `&`, a closing `et al.`, and closing commas, `*`, `†` and `‡` are set aside. A
coauthor who could be the paper's own author is ignored.

In any script, a lone letter with a dot after it is an initial, as in `र. शर्मा`. Without the dot, a
letter that has no capital is a whole name, as in `"陈, 伟"`.

One bad record refuses the whole file, and the message gives the line to mend. A record is bad if a
name is written like `Chen W` or has two commas or more, if its author is a placeholder such as
`Anonymous`, if its year isn't a number from 0 to 9999, or if an earlier paper has its id.

## How papers are merged
| Two papers have | Points |
|-|-|
| the same full name | 25 |
| or names that could be the same, as W. Chen and Wei Chen, or with a suffix on just one | 15 |
| a coauthor in common | 20 each |
| the same institution | 20 |
| the same year | 10, less 1 for each year apart, down to 0 |

Two papers are linked if they score 40 or more and their names don't conflict. Names conflict if
they have different surnames or different suffixes, or given names that can't be the same. Two
profiles score what the strongest link between them scores. A merge is permitted if there's such a
link, and it wouldn't join papers that are marked as different. A same-person mark is a link too,
which needs no points and outranks every score.

## The marks file and the output
Nothing is written without `--marks` or `--out`. No two of their files and the records may be one
file.

**`--marks FILE`** is read at the start, if it's there, and saved at each change. It has a row for
each mark, oldest first, which ends in `same` or `different`. A bad row, or a mark that the earlier
ones would have refused, stops the start with its line. A change that can't be saved is refused. So
is any change after another run or an editor has changed the file, until you start again.

The rows name papers by id, so every paper needs an id of its own, and your marks then carry over to
a new export of the records. If a mark's paper is absent, the mark waits in its place, and the list
of marks says how many wait.

An export may also respell its ids. Two ids count as one if they're the same without the case of the
letters A to Z, and without one leading `https://doi.org/` or `doi:` that has something after it. So
`DOI:10.5555/KELP.01` names the paper `10.5555/kelp.01`, but `P1`, `doi.org/P01` and `doi:doi:P01`
don't name P01. With `--marks`, records in which two ids count as one are refused.

Rows that count as one are one mark, and the next save keeps only the first. So if you have an older
marks file with rows for two papers such as `P01` and `p01`, rename one of those papers, in the
records and in its rows, before you open it.

**`--out FILE`** is written on `q`, but not on Ctrl-C. It replaces an ordinary file only if that's
empty or its first line is `id,name,profile`, and any other stops the start. If the output can't be
written, or such a file has appeared in its place, the summary is still printed, and the exit code
is 1.

## What's proved, and what's only tested
The proofs hold for any papers and any marks. They begin once the names have been read, and stop at
the values that are drawn or written, so a misread name can still fuse two people.

**The profiles.** It's proved that each paper is in exactly one profile at every step, that papers
marked as different are never in one, and that papers marked as the same person end in one.
Same-person marks merge first, oldest first, and then the highest-scoring permitted merge always
goes first, until none is left. The order of ties is only tested.

**The links.** It's proved that, marks aside, two papers are linked just as the table and the rule
below it say, so linked papers share a surname, and also a coauthor or an institution. A coauthor
earns points only if that name conflicts with the author's, and initials alone never count as a full
name. Reading the records and their names is only tested. That includes what an initial, a suffix or
a placeholder is, which spellings are alike, and that the same full name gets 25 points and not 15.

**The explanations.** It's proved that the runner-up is the best other merge that was permitted,
that a jump goes to the merge that joined the two picks, and that the link which a mark blocks is
the strongest between its papers' profiles. It's also proved that these and the list of profiles
always belong to the current step and marks. The chain, the picks, the search, which command each
key runs and all the text on the screen are only tested.

**Your marks.** It's proved that marking and undoing add or take away just that one mark, and that
no other command changes any. A change is refused only if it clashes with the other marks or can't
be saved. With a marks file, a change is accepted only once its save has succeeded, and it leaves
every other mark in its place, including those that wait. An id finds the paper whose id counts as
the same, and no other. Reading and writing the file are only tested, including which rows wait,
repeat or are refused. So it's only tested that reopening it, even with a new export, gives the same
marks, and that a kill, a power cut, a failing disk or a second run loses no accepted mark.

**The output.** It's proved that the paper chosen for `profile` is the first in that final profile,
and that the output is written only after a check of the file that it would replace. Which files
pass that check is only tested, and one that appears between the check and the end of the write is
missed. The text of the output and of the summary is only tested too.

The tests also compare the merges, the screen, the summary and the output with a plain model, on
generated records and keys. Nothing is proved about speed, or that the whole program never panics. A
key that failed one of its run-time checks would be undone. To prove and test it all, run
`stet prove --thorough` and `stet test --thorough --scripts`.

## Limits
Nothing warns you of any of these.

**Some records can fuse two people.**
- Stand-ins such as `NaN`, `\N`, `Not available` and `Anon.` count as real coauthors, institutions
  or authors. Blank them, or leave the paper out.
- An HTML entity is cut at its semicolon, so `Ana Mu&ntilde;oz` and `Luis Mu&ntilde;oz` share the
  coauthor `oz`. Decode entities first.
- As coauthors, `Yun-A Kim` and `Yu-Na Kim` count as one person, though as authors they conflict. On
  a paper by one of them, the other is ignored as a coauthor.
- `Wei Chen1`, `"Chen*, Wei"` and `Chen Wei` have the surnames Chen1, Chen* and Wei. None is taken
  for Wei Chen, so each earns points as that author's coauthor. `Jo van der Berg`, whose surname is
  Berg, does the same for `"van der Berg, Jo"`, so give a surname of several words its comma.
- After such a surname, `JR` and `SR` are suffixes, so `"Garcia Lopez, JR"` can merge with
  `G. Lopez`. Write `J. R.`.

**Some records can split one person.**
- `JP Smith` and `Yu. Ivanov` are full names, which conflict with John Paul Smith and Yuri Ivanov.
  Write `J. P.` and `Y.`.
- An initial is the first letter as it's written, so `ส.` conflicts with the Thai name `เสรี`, whose
  vowel comes first.
- `Chen WM`, `Smith Jr.`, `John Smith PhD` and `John Smith (Jr)` have their last word as the
  surname.
- `Dr. Wei Chen` isn't `Wei Chen`, and nor is `Chen，Wei` with a wide comma. `O´Neil` isn't `O'Neil`.
- A name with no space, such as `陈伟`, is just a surname, and gets 15 points. Write `"陈, 伟"`.
- The coauthors `"Al Roy, Bo Li"` are one person, as are `Al Roy and Bo Li`. Use a semicolon.

**Your corrections need some care.**
- `u` doesn't bring back a mark that you've just taken away. It takes away another, for good.
- If two runs are open, the last to quit replaces the output, even if it lacks the other's marks.
- A new mark isn't checked against marks that wait. If it clashes with them, the full export won't
  open until you edit the marks file. Nothing shows which marks wait.
- The output has each cell as it was written, so a spreadsheet would take an id or a name that
  begins with `=` for a formula.

**The screen can hide things.**
- `/` doesn't search the coauthors, and needs the same words and spaces. So `/Wei Chen` misses
  `"Chen, Wei"`, and a name with two spaces, a no-break space or a line break. It also misses an id
  that you type with a prefix that the records lack.
- A long id is shortened to its end, which may be just five characters, so two ids can look alike.
  The summary has whole ids. At 80 columns, long ids and names also crowd out the evidence.

**A common surname is slow,** since every two papers that have it are compared. 10,000 of them load
in about 4 seconds, or 14 if each has 20 coauthors, and 1,200 with 3,000 coauthors each take nearly
a minute. 3,000 that are all linked take about 200 MB. With ten papers to a surname, 800,000 load in
about 3 seconds and take 600 MB, and a new mark takes under a second, even after 26,000 others.
