# Reviews

## 2027-01-07, of 62878ac
I ran the built program on a terminal, and found three bugs. None is in the comparison of ids.

Tried, with nothing wrong: README.md's walk; 150 random marks files, each run plain and respelled;
ids with quotes, line breaks, escapes and wide letters; a byte order mark and CRLF; files that are
cut short, doubled, linked, piped or one file under two names; a full disk for the output; two runs
that mark at once; Ctrl-C; a tiny window. I also tried about 100 pairs of odd names, coauthors and
institutions, and up to 800,000 papers and 26,000 marks. What those found is below.

### Bug 1. The author counts as their own coauthor after "and", which fuses two namesakes
    id,name,coauthors,institution,year
    A,Wei Chen,"Roy, A.; and Chen, W.",Skerry Lab,1990
    B,Wei Chen,"Li, B.; and Chen, W.",Kestrel Tech,2020

These are whole author lists, pasted from a common style of citation.
- Right: two profiles, as without the "and", or else a refusal with the line. The papers share only
  a name. Rules 6 and 9 in NOTES.md say that this is never enough, and that a coauthor who could be
  the author earns nothing.
- Seen: one profile, with no warning. Merge 1 has 45 points, with `+20 with and Chen, W.`.

Two Wei Chens who share nothing but a year are also fused if both list `and Wei Chen`, `& Wei Chen`,
`Wei Chen*`, `Wei Chen,` or `and others`. So are the two above if both list `Wei Chen [et al.]` or
`Wei Chen (et al.)`. README.md's limits name none of these.

### Bug 2. With 2,000 older marks, a mark on a common name makes a replay take two minutes
    awk 'BEGIN { print "id,name,coauthors,institution,year"
      for (i = 0; i < 3000; i++) print "C" i ",Wei Chen," (i % 2 ? "Bo Li" : "Al Roy") ",Alder,2010"
      for (i = 0; i < 20000; i++) print "P" i ",Al Roy" int(i / 10) ",,Alder," }' > r.csv
    awk 'BEGIN { print "a,b,mark"
      for (i = 0; i < 2000; i++) print "P" i * 10 ",P" i * 10 + 1 ",different" }' > m.csv
    tmp/main r.csv --marks m.csv

Pick C0 and C1, and press `d` and then `r`. The 3,000 linked papers are a size that README.md gives,
and no older mark is on any of them.
- Right: "A replay takes about seven seconds at most" (NOTES.md), and a key answers in about a
  second. With the very same marks, but `C0,C1,different` as the first row, the replay takes 7.1 s.
- Seen: `d` takes 17 s, the replay 126 s, and one ← from the last step 9 s. With 100,000 P papers
  and 10,000 such marks, `d` takes 92 s.

### Bug 3. A line with only a space in the marks file stops the start (small)
Open the sample with a marks file of three lines: `a,b,mark`, `P01,P02,different` and one space.
- Right: it opens with one mark. "Blank lines and spaces around a cell don't count" (NOTES.md).
- Seen: exit code 1, and `line 3: a row has a different number of cells than the header`.

The row `"P01", "P02", different` is refused too, with `an unquoted cell contains a quote`.

### For the owner to decide
I saw each of these. They follow README.md and NOTES.md, or fall in a gap, but could hurt.
1. **A stale run replaces the corrected output.** Start two runs with the same `--marks` and
   `--out`. Mark P01 and P02 as different in one, and quit it. Then quit the other. It exits with 0
   and says nothing, and the output has P01 and P02 in one profile, though the marks file has them
   as different. Should `q` refuse or warn, as a mark does, once the marks file has changed?
2. **A mark can move to another paper, or be lost, if two ids count as one** (NOTES.md's first
   question). Say that `ab` and `AB` were two papers, and a new export lacks `AB`. The row
   `AB,Y,same` now joins Y to `ab`, with no warning. Of `AB,X,different` and `ab,X,different`, the
   next save deletes the second for good. The row `ab,AB,different` stops the start.
3. **An export that has one DOI twice turns a mark off.** With the papers `10.1/a` and
   `https://doi.org/10.1/a`, the row `doi:10.1/a,10.1/b,different` waits, and the output has all
   three in one profile. Only the count in the list of marks shows it, and nothing says which rows
   wait, or why. Should such records get a warning?
4. **The initials JR and SR are read as a suffix after a surname of two words.**
   `"Garcia Lopez, JR"` becomes a Lopez whose given name is Garcia, and is merged with `G. Lopez`.
   `"van Dam, JR"` stays apart from `"van Dam, J. R."`.
5. **Some common stand-ins count as evidence.** The institutions `NaN` and `Not available` earn 20
   points, as do the coauthors `NaN` and `\N`, which is enough to fuse namesakes. The authors `Anon.`
   and `[No author name available]` get profiles.
6. **A full name with no space in it gets 15 points, and not 25.** Two papers by `陈伟` at one
   institution, ten years apart, stay apart. Two by `Wei Chen` are joined.
7. **The author's own name earns points if its surname is first, with no comma.** Two Wei Chens who
   both list `Chen Wei`, and share nothing else but a year, are fused.
8. **Very many marks are slow, even on rare names.** On 800,000 papers with 26,000 marks, opening
   takes 9 s and a new mark 16 s. With 10,000 marks, it's 3 s and 2.4 s.
9. **Two small things.** `/` doesn't find a paper by another spelling of its DOI, if that adds a
   prefix. Records with one byte that isn't UTF-8 are refused with no line, unlike a marks file.

## 2027-01-07, of 64d9977
I ran the built program on a terminal, looking where the review above didn't, and found three more
bugs. The code hasn't changed since that review, so its bugs are still open.

Tried, with nothing wrong: Tab, the mouse, pastes, Alt and Ctrl keys, and keys under the help; 200
sessions of 250 random keys, clicks and resizes, each then reopened to the same output; four signals
during a replay; records replaced and marks removed while open; a missing folder, a dangling link
and `/dev/stdout` as files; repeated columns, bare CRs, UTF-16 and odd years; a search and a replay
on 800,000 papers with titles (1.3 s and 7.1 s); a mark and a replay on 10,000 papers that are all
linked (0.9 s and 7.7 s). I also tried about 100 more pairs of names and coauthors, in several
scripts. What those found is below.

### Bug 1. An initial in a script without capitals is read as a full name
    id,name,coauthors,institution,year
    A,रमेश शर्मा,र. शर्मा; Al Roy,Skerry Lab,1980
    B,रमेश शर्मा,र. शर्मा; Bo Li,Kestrel Tech,2020

This is Ramesh Sharma, with "R. Sharma" in a pasted list of authors, in Devanagari.
- Right: two profiles, as the same file gives in Latin letters. The papers share only a name, and
  the coauthor could be the author (rules 6 and 9 in NOTES.md). Neither README.md nor NOTES.md
  limits initials to some scripts, and the dot shows that this one is no whole name.
- Seen: one profile, with no warning. Merge 1 has 45 points, with `+20 with र. शर्मा`.

It goes wrong in two more ways:
- Papers by `रमेश शर्मा` and `र. शर्मा`, both with Al Roy at Alder in 2010, should be linked with 65
  points (rule 8). They stay apart.
- Two papers by `र. शर्मा` at Alder, in 1980 and 2020, should have 35 points and stay apart, since
  initials alone are never a full name. They get 25 for the name, and are fused.

All three happen in Thai (`สมชาย ใจดี`, `ส. ใจดี`), Hebrew (`דוד כהן`, `ד. כהן`) and Arabic too.

### Bug 2. Two coauthors whose names conflict count as one
    id,name,coauthors,institution,year
    A,Wei Chen,Yun-A Kim,Skerry Lab,1990
    B,Wei Chen,Yu-Na Kim,Kestrel Tech,2020

- Right: two profiles, since no coauthor is shared. "Coauthors match only by their whole names"
  (NOTES.md), and by its rules these two conflict. As authors, the program does keep them apart,
  even with the same coauthor, institution and year.
- Seen: one profile. Merge 1 has 45 points, with `+20 with Yun-A Kim`, who isn't on B.

`Jin-An Li` and `Ji-Nan Li` do the same. A real coauthor can be lost too. Two papers by `Yun-A Kim`
that share only the coauthor `Yu-Na Kim` should be linked with 45 points, as they are with
`Yu-Ri Kim`. They stay apart.

### Bug 3. A search misses a name that has an extra or a no-break space (small)
Open records whose authors are `Al Roy`, `Wei  Chen` with two spaces, and `Wei Chen` with U+00A0, as
when it's copied from a web page. Type `/Wei Chen` and Enter.
- Right: one of the two is selected. Names are compared without extra spaces (NOTES.md), and the
  program gives this pair 25 points for the same name.
- Seen: `No paper mentions Wei Chen.`, while the list shows `Wei Chen`.

### For the owner to decide
I saw each of these. They follow README.md and NOTES.md, or fall in a gap, but could hurt.
1. **Leaving out the records can destroy a file.** `tmp/main --out records.csv` opens the sample,
   and `q` replaces records.csv with the sample's profiles, with exit code 0. A marks file that's
   given as `--out`, and not as `--marks`, is lost in the same way. Should `--out` refuse a file
   whose header isn't `id,name,profile`?
2. **`u` after taking a mark away deletes another, for good.** With the rows `P01,P02,different` and
   `P14,P15,same`, pick P14 and P15, press `m` by mistake, and then `u` to get it back. The file
   now has neither mark. The notice names the pair, but no key restores it. `u` also deletes a mark
   when it's pressed at "Replaying. Any key stops it."
3. **A mark accepted on a partial export can stop the full one from opening.** With the rows
   `P01,P02,different` and `P02,P15,same`, open the sample without P02. `m` on P01 and P15 is
   accepted. The whole sample is then refused at line 4, until the file is edited by hand.
4. **HTML entities make up a shared coauthor.** Two Wei Chens who share nothing, with the coauthors
   `Ana Mu&ntilde;oz` and `Luis Mu&ntilde;oz`, are fused by `+20 with oz`. `Ren&eacute; Roy` and
   `Andr&eacute; Roy` fuse them too. Should such a cell be refused?
5. **At 80 columns, ordinary records hide the evidence.** With DOIs as ids and the author
   `Christopher Anderson`, the list's institutions shrink to `…`, and the weak link reads
   `+15 by Christopher Anderson and C…`. A merge says `different institutions` without naming them,
   and the selected paper's line has neither its author nor its institution.
6. **"No paper mentions" can mislead.** On the sample it's the answer to `/Marta Ilves`, two lines
   below `with Marta Ilves`, since coauthors aren't searched. `/Wei Chen` misses `"Chen, Wei"`.
7. **Some ways to write a name still split one person, with no warning.** These stay apart with 50
   points besides the name: `O´Neil` or ``O`Neil`` and `O'Neil`, though NOTES.md has all apostrophes
   alike; `Yu. Ivanov` and `Yuri Ivanov`; and `Wei Chen` and any of `Dr. Wei Chen`, `Chen，Wei` with
   a wide comma, or `"Wei Chen et al.,"`.
