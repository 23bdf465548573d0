# Notes

## Open questions
SPEC.md is a brief, so these were decided here. The owner may want them otherwise.

- **What does the input look like?** It's a CSV log with a row for each event. There's no importer for a scheduler's own records.
- **What is a result?** Whatever a `result` row names. A job that merely ends hasn't made one.
- **What tells repeated work from an abandoned branch?** A log doesn't say what a job was meant for. Steps count as repeated if their job was killed, and a job that resumed after that computed them again. So a branch that's stopped on purpose should be logged with `end`, and not `kill`.
- **Should work that's still going on have a share of its own?** The spec names four, so until it reaches a result it counts as abandoned, with a warning.
- **May a job count its steps from zero after a load,** as fine-tuning often does? No. A lineage has one count of steps.

## Rules that must always hold
1. A resumed job descends from the last completed save of the file that it loaded. An unfinished save, an overwritten one or a later one is never its parent.
2. A result's history has each step once, in order and with no gap.
3. A result's history has no step from a discarded branch.
4. Every hour that a job ran is in exactly one of kept work, repeated work, startup and abandoned branches.
5. Work that several results share counts once in the lab's total.
6. A log that contradicts itself is refused, with the file and the line, and gets no report.
