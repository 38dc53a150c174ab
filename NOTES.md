# Notes

## Rules that must always hold
1. Each paper's author entry is in exactly one profile at every step.
2. Entries marked as different people never end up together, even through a chain of merges.
3. The highest-scoring permitted merge always goes first. A same-person mark outranks every score,
   and an older one outranks a newer.
4. The runner-up is the best other merge that was permitted at that step.
5. A jump lands on the very merge that joined my two papers.
6. Sharing a name is never enough to link two papers, and only my own mark links different surnames.
7. A mark stays in force until I take that very mark away. It only waits while a paper is absent,
   and a saved one stays in its file, whichever papers an export lacks. Rows that count as one are
   one mark.
8. Two papers whose names don't conflict are always linked if they have the points.
9. A coauthor who could be the paper's own author never earns a point, in any script.
10. No suffix or "et al." ever links two papers with different surnames.
11. However long the ids are, I can see both ends of the weak link.
12. Papers that I've marked as the same person always end in one profile.
13. A mark that the screen has accepted is in my marks file until I take it away, and opening the
    same records with that file gives the same merges.
14. The output has every paper exactly once, in the profile that the last step shows.
15. A new export that only respells my papers' ids, in the case of A to Z or by one leading
    `https://doi.org/` or `doi:`, gives the same merges, with the same marks in force.
16. The output never replaces a file of records or of marks.

## Other rules that a user would notice
- A paper has one author entry, and its coauthors are only evidence.
- A same-person mark takes a step of its own, unless older ones have already joined its papers. It
  has no points, so it's never the weakest link, and its runner-up has no margin. In the heading it
  has the tallest bar.
- `m` or `d` is refused if same-person marks alone would then join two papers marked as different.
  So neither key turns a mark into the other kind. `u` never takes away a mark that waits.
- Nothing is written without `--marks` or `--out`. No two of those and the records may be one file.
- With `--marks`, every paper needs an id of its own, and a change that can't be saved is refused.
- `doi:doi:P01` isn't `doi:P01`, since just one prefix is set aside from each id.
- A mark waits, in its place in the file, while one of its ids names no paper. It can't clash with
  another mark until it's in force, but it's a bad row if its two ids count as one.
- In a marks file, case counts in the header and in `same` and `different`. Spaces around a cell
  don't count. An empty file has a bad header.
- In both files, a row whose cells are all blank is skipped, however many it has, even if they're
  quoted or it's above the header. It counts as a line in a message, and a save doesn't keep it.
- A save keeps each old row's ids as they were written, in their order, and drops the repeats of a
  mark, however they're spelled. A new row has the records' ids, as do the screen, the summary and
  the output.
- If another run or a person has changed the marks file since this run read or saved it, a change is
  refused, so that their marks aren't lost. Start again to read them. A file that was only removed
  is saved again whole.
- `--out` is written on `q` alone, with the final profiles. If that fails, the summary is still
  printed, and the exit code is 1. It fails too if two of the files have become one since the start.
- `--out` takes a file with only a byte order mark for an empty one. It refuses one that it can't
  read, or that's in UTF-16. A pipe or a terminal is written to without a look.
- Both files are written with LF line endings, and with quotes only where a cell needs them.
- Of links with equal scores, the one whose later paper is first in the file goes first, and then
  the one whose earlier paper is.
- A surname is the last word of a name, or all that's before its comma. So write "van der Berg, Jo".
- Just one leading "and" or "&" is set aside, so `and` alone is a surname. Commas, `*`, `†` and `‡`
  are set aside before a closing suffix or "et al." too, as in "Wei Chen* et al." The screen and the
  output have a name as it was written, with all of those. Dots part words.
- Jr, Sr, II, III or IV is a suffix if the name has two other words, and it's the last word, or the
  last of several before the first comma. The rest is read as usual, without any comma just before
  the suffix, and so may have a suffix too: "Al Roy Jr. III" is a Roy, whose suffix is both of them.
- Once all of those are set aside, an author or coauthor is a bad record if it has no comma and ends
  in an initial, or has two commas or more. "Chen J-P" ends in one, and "Kim Min-A" doesn't. The
  message gives the line, the name and how to write it.
- Different suffixes conflict. A suffix on only one name conflicts with nothing, but that pair gets
  15 points at most for its names.
- Names and institutions are compared without case, extra spaces or invisible characters, and all
  dashes are alike. So are the apostrophes ', ’, ‘ and ʼ, but ´ and ` aren't among them, so O´Neil
  isn't O'Neil. Accents count, but I, İ, ı and i are one letter.
- Given names conflict unless they're equal, or one is the other's initial, or one is left out.
  They're compared one at a time, and a hyphen parts them. Wei-Ming Chen and Weiming Chen are the
  same name, but Wei-Ming J. Chen and Weiming Chen conflict. A chain can still bridge a conflict, as
  W. does Wei and Wen.
- An initial may have accents, as `ज़.` has, but not a vowel sign. A letter that has a capital is an
  initial even without its dot.
- An initial is never part of the name beside it, so Paul A. Smith isn't Paula Smith. A letter that's
  joined by a hyphen is, so Min-A Kim is Mina Kim.
- Coauthors match only by their whole names, suffix included, so A. Roy isn't Al Roy, though
  A. L. Roy is. One whose name is the author's own, or doesn't conflict with it, is ignored, even if
  that's a real namesake.
- A blank institution or year matches nothing. A year is from 0 to 9999.
- A placeholder has no letter or digit, or is just N/A, NA, none, null, unknown, others, anonymous
  or et al. As an institution or a coauthor it counts as blank, and as an author it's a bad record.
  So is a coauthor with no surname, such as ".".
- A line break inside a cell, CR LF included, is one space on the screen and in the summary. The
  output and the marks file keep it, and a search doesn't take it for a space.
- A paper with no id is called #1, #2 and so on, by its row. Two papers can't have one id.
- An id that must be shortened keeps its end, after "…", and never fewer than its last five
  characters. The list has 12 columns for it. If that isn't room enough, a line drops words such as
  "blocks" or "Press r to replay", and then a mark takes a second line. The summary has whole ids.
- One bad record refuses the whole file, with its line and exit code 1. So does a file of no papers.
- The runner-up is a different pair of profiles, and never a second link between the same two.
- A third pick replaces the oldest. The chain between the picks is the one in the finished history,
  whichever step is shown.
- Adding or removing a mark takes effect at once, and goes to the step before the first merge that
  it changes.
- A replay takes about seven seconds at most, so it shows a long history several merges at a time.
  Any key stops it. `d`, `m` and `u` then do nothing more, and any other key does its own work too.
- The summary on leaving lists only the profiles that hold a marked paper, and is left out if there
  are no marks.
