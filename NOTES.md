# Notes

## Open questions about the spec
- **Should command lines be shown?** They would say more than a name does, but a shell expands
  `--token "$TOKEN"` into them, and environment values may never be printed. So they aren't read.
- **Which processes are "those processes"?** All the orphans of one account, unless some are named.

## Rules that must always hold
1. No process is given an ancestor that started after it.
2. The tree never contains a cycle.
3. I can always tell a link that was inferred from one that was observed.
4. If two origins are equally supported, I'm shown both.
5. Environment values are never printed.
6. A rare clue never counts for less than a common one of its kind.
7. Every orphan that I ask about is shown, and the evidence that's listed for a link is true.
