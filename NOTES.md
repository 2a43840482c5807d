# Notes

## Open questions
- SPEC.md doesn't say what a file looks like. An edition is taken to be UTF-8 plain text or Markdown.
- Is a figure that one edition gives twice, and the other once, a fault? It's taken to be one, since a
  correction may have reached only one of the two mentions.

## Rules that must always hold
1. A figure that one edition gives, and the same section of the other doesn't, is always reported.
2. Values are compared exactly. Two ways to write one value agree, and two values never do, however close.
3. Reordering the facts within a section is never a fault.
4. A numeric date with two possible readings is always flagged, even when one reading matches.
5. A finding shows the sentences as they were written, so that an editor can judge it.
6. The checker never changes an edition.
