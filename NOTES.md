# Notes

## Rules that must always hold
1. Each paper's author entry is in exactly one profile at every step.
2. Entries marked as different people never end up together, even through a chain of merges.
3. Papers that I've marked as the same person always end in one profile.
4. The highest-scoring permitted merge always goes first. A same-person mark outranks every score,
   and an older one outranks a newer.
5. The runner-up is the best other merge that was permitted at that step.
6. A jump lands on the very merge that joined my two papers.
7. Sharing a name is never enough to link two papers. Only my own mark links different surnames,
   whatever suffix or "et al." they share.
8. Two papers whose names don't conflict are always linked if they have the points.
9. A coauthor who could be the paper's own author never earns a point, in any script.
10. However long the ids are, I can see both ends of the weak link.
11. A mark that the screen has accepted stays in force, and in my marks file, until I take that very
    mark away. It only waits while an export lacks one of its papers.
12. Opening the same records with my marks file gives the same merges, with the same marks in force.
    So does a new export that only respells the ids, in the case of A to Z or by one leading
    `https://doi.org/` or `doi:`.
13. The output has every paper exactly once, in the profile that the last step shows.
14. The output never replaces a file of records or of marks.

## Other rules that a user would notice

### Names
- Names and institutions are compared without case, extra spaces or invisible characters, and all
  dashes are alike. So are the apostrophes ', ’, ‘ and ʼ, but not the accents ´ and `` ` ``. Accents
  count, but I, İ, ı and i are one letter.
- Dots part words. If a name has a comma, its surname is all that's before that.
- Just one leading "and" or "&" is set aside, in any case, and only before a space. An "et al." may
  be in round or square brackets. Closing signs are set aside before it or a suffix too, as in
  "Wei Chen* et al." All of that is done before a name is judged to be bad.
- Jr, Sr, II, III or IV is a suffix if the name has two other words, and it's the last word, or the
  last of several before the first comma. It goes with any comma just before it, and the rest may
  have a suffix too. So "Al Roy Jr. III" is a Roy whose suffix is both, in either order.
- A letter that has a capital is an initial even without its dot. An initial may have accents, as
  `ज़.` has, but not a vowel sign. It's never part of the name beside it, unless a hyphen joins them.
  So Paul A. Smith isn't Paula Smith, but Min-A Kim is Mina Kim, and "Chen J-P" ends in an initial,
  which is bad, but "Kim Min-A" doesn't.
- Given names conflict unless they're equal, or one is the other's initial, or one is left out.
  They're compared one at a time, and a hyphen parts them. Wei-Ming Chen and Weiming Chen are the
  same name, but Wei-Ming J. Chen and Weiming Chen conflict. A chain can still bridge a conflict, as
  W. does Wei and Wen.
- Coauthors match only by their whole names, suffix included, so A. Roy isn't Al Roy, though
  A. L. Roy is. One who could be the author is ignored even if that's a real namesake.
- A placeholder has no letter or digit, or is just N/A, NA, none, null, unknown, others, anonymous
  or et al. As an institution or a coauthor it counts as blank, and a blank matches nothing. A
  coauthor with no surname, such as ".", is a bad record.

### Merges and the screen
- Of links with equal scores, the one whose later paper is first in the file goes first, and then
  the one whose earlier paper is.
- The runner-up is a different pair of profiles, and never a second link between the same two.
- A same-person mark takes a step of its own, unless older ones have already joined its papers. It
  has no points, so it's never the weakest link, and its runner-up has no margin. In the heading it
  has the tallest bar.
- Adding or removing a mark takes effect at once, and goes to the step before the first merge that
  it changes. Neither `m` nor `d` turns a mark into the other kind, and `u` never takes away one
  that waits.
- A third pick replaces the oldest. The chain between the picks is the one in the finished history,
  whichever step is shown.
- A replay takes about seven seconds at most, so it shows a long history several merges at a time.
  Any key but `d`, `m` and `u` does its own work too, once it has stopped the replay.
- The screen has a name as it was written, with anything that's set aside. CR LF is one line break.
- A shortened id begins with "…", and the list has 12 columns for an id. If five characters of each
  don't fit, a line drops words such as "blocks" or "Press r to replay", and then a mark takes a
  second line.
- The summary on leaving lists only the profiles that hold a marked paper, and is left out if there
  are no marks.

### Files
- A paper with no id is called #1, #2 and so on, by its row. A file of no papers is refused. A
  refused start has exit code 1, and the message for a bad name gives it and how to write it.
- In the records and the marks file, a row whose cells are all blank is skipped, however many it
  has, even if they're quoted or it's above the header. It counts as a line in a message.
- In a marks file, case counts in the header and in `same` and `different`. Spaces around a cell
  don't count, unless they're outside its quotes. An empty file has a bad header. A row whose two
  ids count as one is bad, even if it would wait.
- A save keeps each old row's ids as they were written, in their order, and drops blank rows. A new
  row has the records' ids, as do the screen, the summary and the output. A marks file that was only
  removed is saved again whole.
- `--out` has the final profiles, whichever step is shown, and fails if two of the files have become
  one since the start. In the file that it would replace, the line ending and a byte order mark
  don't count. It refuses one that it can't read, or that's in UTF-16. A pipe or a terminal is
  written to without a look.
- Both files are written with LF line endings, and with quotes only where a cell needs them.
