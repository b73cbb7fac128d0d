# Notes

## Open questions about the spec
- **Can more than two models share a run?** The spec speaks of "the other" and "its partner", so a run has two. A river with fields on both banks needs two runs, and the relay can't see a circular wait that passes through several runs.
- **What of a cell whose stretch the partner covers only in part, or not at all?** All of its water goes to the cells that do overlap it. If none does, its water stays held, and is shown as stranded.
- **Must a run outlive the relay's process?** The spec doesn't mention saving, so runs are kept in memory, and a restart of the relay ends them.
- **Who may connect?** The spec doesn't mention signing in, so anyone who can reach the port may use any run.

## Rules that must always hold
1. Every whole liter that I send is either delivered or still held, whatever the rounding. None is delivered twice.
2. I never receive input for a period that my partner hasn't finished reporting.
3. Water goes only to cells that overlap the stretch it came from.
4. Each cell gets its fair share at the right time. Rounding never builds up in favor of one cell, however long the run.
5. I'm held back only while there's something to wait for. If my partner and I wait for each other, we're both told why.
6. The same reports give the same inputs, whichever model runs faster.
