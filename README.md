# Same Name, Same Author
Steps through the merges that group papers into author profiles, to expose the one weak link that
fused two different researchers. It runs full-screen, in a terminal of 80 by 24 or more.

    stet build
    tmp/main                    # opens the made-up sample
    tmp/main src/sample.csv     # opens a file of records

In the sample, a kelp ecologist and a cryptographer have been rolled into one profile.

1. Press `e` to see the final profiles. Wei Chen and Wen Chen share one.
2. Press Home, Space, ↓ and Space to pick P01 and P02. The chain of links between them appears:

       P01 ─93─ P03 ─52─ P06 ─72─ P11 ╳44╳ P10 ─63─ P07 ─64─ P05 ─92─ P02

3. Press `j` to jump to the merge that joined them. It rests on a paper that Wen signed "W. Chen"
   while visiting Wei's university.
4. Press `d` to mark them as different people, and `r` to replay.
5. Press `q`. Your marks and the corrected profiles are printed. No file is changed.

← and → step through the merges, `/` finds a paper, and `?` lists every key.

## Records
A file is UTF-8 CSV with a row for each paper. It needs the columns `name`, `coauthors` (separated
by semicolons), `institution` and `year`, and may have `id` and `title`. Only the name has to be
filled in. Write it as `Wei Chen`, `W. Chen` or `"Chen, Wei"`.

| Two papers have | Points |
|-|-|
| the same full name | 25 |
| or names that could be the same, as W. Chen and Wei Chen | 15 |
| a coauthor in common | 20 each |
| the same institution | 20 |
| the same year | 10, less 1 for each year apart, down to 0 |

Two papers are linked if they score 40 or more and their names don't conflict. Two profiles score
what the strongest link between them scores. A merge is permitted if there's such a link, and it
wouldn't put marked papers together.

Every two papers with one surname are compared. 10,000 of them load in about 4 seconds, and 3,000
that are all linked to each other take about 200 MB.

## What's proved
These hold for any papers and any marks:
- Each paper is in exactly one profile at every step.
- Papers marked as by different people are never in one profile, even through a chain of merges.
- The highest-scoring permitted merge always goes first, and merging goes on until none is left. No
  link between two papers is missed or invented.
- The runner-up is the best other merge that was permitted, and there is one whenever there can be.
- The step that's found for a jump is the first at which the two papers share a profile.
- Two papers are never linked unless they share a surname, and a coauthor or an institution too.

The rest is only tested: reading records, matching names, the points in the table, the order of
ties, the chain, the blocked links, and the keys, screen and printed summary that present all of
this. The merges are also compared with a plain model on generated records.
