# Same Name, Same Author
Steps through the merges that group papers into author profiles, to expose the one weak link that
fused two different researchers. It runs full-screen, in a terminal of 80 by 24 or more.

    stet build
    tmp/main                    # opens the made-up sample
    tmp/main src/sample.csv     # opens a file of records

In the sample, a kelp ecologist and a cryptographer have been rolled into one profile.

1. Press `e` to see the final profiles. Wei Chen and Wen Chen share one.
2. Press Home, Space, ↓ and Space to pick P01 and P02. The chain of links between them appears:

       P01 ─93─ P03 ─52─ P06 ─72─ P11 ╳44╳ P10 ─63─ P07 ─64─ P05 ─92─ P02

3. Press `j` to jump to the merge that joined them. It rests on a paper that Wen signed "W. Chen"
   while visiting Wei's university.
4. Press `d` to mark them as different people, and `r` to replay.
5. Press `q`. Your marks and the corrected profiles are printed. No file is changed.

← and → step through the merges, `/` finds a paper, and `?` lists every key.

## Records
A file is UTF-8 CSV with a row for each paper. It needs the columns `name`, `coauthors` (separated
by semicolons), `institution` and `year`, and may have `id` and `title`. Only the name has to be
filled in. Write it as `Wei Chen`, `W. Chen` or `"Chen, Wei"`. Without a comma the last word is
the surname. A suffix (Jr, Sr, II, III or IV) and a closing `et al.` are understood.

A file is refused, with the line to mend, if an author or coauthor is written like `Chen W` or has
two commas or more, or if an author is a placeholder such as `Anonymous` or `N/A`. A coauthor who
could be the paper's own author is ignored.

| Two papers have | Points |
|-|-|
| the same full name | 25 |
| or names that could be the same, as W. Chen and Wei Chen, or with a suffix on just one | 15 |
| a coauthor in common | 20 each |
| the same institution | 20 |
| the same year | 10, less 1 for each year apart, down to 0 |

Two papers are linked if they score 40 or more and their names don't conflict. Two profiles score
what the strongest link between them scores. A merge is permitted if there's such a link, and it
wouldn't put marked papers together.

Every two papers with one surname are compared, coauthor by coauthor. 10,000 of them load in about
4 seconds, or 14 if each has 20 coauthors, and 1,200 with 3,000 coauthors each take nearly a minute.
3,000 that are all linked to each other take about 200 MB. With ten papers to a surname, 800,000
load in about 3 seconds and take 600 MB.

## Limits
The input can't settle these, so they get no warning:
- `JP Smith` is a full name, which conflicts with John Paul Smith. Write `J. P. Smith`.
- `Chen WM` has the surname WM. Write `"Chen, W. M."`.
- The coauthors `"Al Roy, Bo Li"` are one person. Put a semicolon between them.
- A surname of several words needs its comma, among coauthors too. `Jo van der Berg` has the surname
  Berg, so it isn't taken for `"van der Berg, Jo"`, and earns points as that author's coauthor.
- `Smith Jr.`, `John Smith PhD` and `John Smith (Jr)` have their last word as the surname.

A long id, such as a DOI, is shortened to its end, which may be just five characters. So ids that
end alike can look alike. The selected paper's line has as much of its id as the screen can hold,
and the summary has whole ids.

## What's proved
These hold for any papers and any marks:
- Each paper is in exactly one profile at every step, and has exactly one row in the list.
- Papers marked as by different people are never in one profile, even through a chain of merges. No
  bracket in the list goes around papers from two profiles.
- The highest-scoring permitted merge always goes first, and merging goes on until none is left.
- Two papers are linked just when their names don't conflict and they have 40 points by the table
  above, and the link has those points. No such link is missed, and no other is invented.
- Two papers are never linked unless they share a surname, and a coauthor or an institution too.
- Names with different suffixes conflict. Otherwise, names with one surname conflict only if two of
  their given names differ, and neither is the other's initial.
- Two names are the same in full only if they have the same suffix or none, and all the same letters
  in their given names. Initials alone never count as a full name, if they're set apart.
- A coauthor earns points only if the name conflicts with that of the paper's own author.
- The runner-up is the best other merge that was permitted, and there is one whenever there can be.
- A jump goes to the first step at which the two picked papers share a profile. If there's none, the
  step doesn't change.
- Marking two papers adds just that mark, or takes just that one away. Undo takes away just the
  latest, and no other command changes the marks.
- The rows, merge, runner-up and blocked links that the screen is drawn from are always those of the
  current step and the current marks.
- The link that a mark blocks is the strongest between its two papers' profiles.
- The profiles chosen for the summary are just the final ones that hold a marked paper.

The proofs begin once names have been split, and stop at the values that are drawn or printed. So
these are only tested:
- Reading the file, splitting a name, setting aside its suffix and "et al.", and which names are
  refused. So it's only tested that no suffix or "et al." is taken for a surname.
- What counts as an initial or a placeholder, which spellings are the same name or institution, and
  that every coauthor who can't be the author is kept. Names that are the same in full get 25 points
  and not 15, but that's only tested too.
- The order of ties, the chain between two picks, and the step that a mark or a replay goes to.
- That a profile is never split over two brackets, and the colors of a merge's two sides.
- Which command each key runs, which papers are picked, finding a paper, and all the text of the
  screen and the summary, including that a long id keeps its end.

A plain model, which scores papers by itself and keeps its own list of the curator's marks, is
compared with the merges, the summary and the screen, on generated records and keys.

It isn't proved that the program never panics. That a step, a row or a marked paper exists is
checked at run time, and a key that failed such a check would be undone.
