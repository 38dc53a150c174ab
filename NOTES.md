# Notes

## Open questions about the spec
- **Can a paper have more than one author entry?** The spec speaks of "each paper's author entry",
  so a record has one, and its coauthors are only evidence.
- **How similar are two groups?** The spec doesn't say. They score what their most similar two
  papers score, so every merge rests on a single link that the curator can be shown.
- **Should marks outlast a run?** The spec only loads records, so no file is written.

## Rules that must always hold
1. Each paper's author entry is in exactly one profile at every step.
2. Entries marked as different people never end up together, even through a chain of merges.
3. The highest-scoring permitted merge always goes first.
4. The runner-up is the best other merge that was permitted at that step.
5. A jump lands on the very merge that joined my two papers.
6. Sharing a name is never enough to link two papers, and different surnames are never linked.
