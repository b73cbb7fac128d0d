# Notes

## Rules that must always hold
1. Every whole liter that I send is either delivered or still held, whatever the rounding. None is delivered twice.
2. I never receive input for a period that my partner hasn't finished reporting.
3. Water goes only to cells that overlap the stretch it came from.
4. Each cell gets its fair share at the right time. Rounding never builds up in favor of one cell, however long the run.
5. I'm held back only while there's something to wait for. If my partner and I wait for each other, we're both told why.
6. The same reports give the same inputs, whichever model runs faster.
7. After a lost connection I can get back every kept input, unchanged, and no liter is counted twice.
8. Only one connection at a time acts for my model. Once I've taken it over, nothing that the old connection sent or does changes the run.
9. A level that I'm given lies between the lowest and the highest of the wet cells that overlap mine, so still water stays still.
10. A level is never from later than the start of my step. It's the same whichever model runs faster, and whenever I ask again, even after a lost connection.
11. Levels move no water, and their memory doesn't keep growing as a run goes on, even if nobody looks.
12. Two models that gauge, look, report and take at each step, in that order, never wait in a circle.
13. A replay never changes the inputs or the levels that my partner gets.
14. While my connection is sound and not taken over, I get the reply to every request that was carried out, however slowly I read.
15. However full the runs make the relay, my request gets its answer or a refusal, and a model that has left counts as disconnected. The exception is a held model whose close is stuck behind more requests than the relay can take in. It goes on looking connected until its wait ends or `resume` with `force` takes it up, and its partner can be told of a circular wait with it.

## Other rules
**Runs and requests**
- A run has two models. A river with fields on both banks needs two runs, and the relay can't see a circular wait that passes through several runs.
- A model's `gauge`, `look`, `report`, `take` and `finish` wait until its partner has joined, with no time limit. After that the step is checked, and then the count of cells, even in a replay.
- A model's state is `running`, `waiting_for_partner`, `waiting_for_input`, `waiting_for_room`, `waiting_for_levels`, `finished` or `disconnected`.
- Fractions of liters that are left when a run ends stay held. Handing them out at `finish` would make an input depend on which model was faster.
- A level is read as times and places are, by its value. So `1`, `+1.0`, `1.0000` and `1e0` are the same level.
- A gauge stands even if its model finishes without reporting that step.
- If all the steps before the N of `resumed report=N` have become too old to replay, the refusal names the oldest step that another `resume` would allow.

**Waiting**
- A report waits while its model is as far ahead of what its partner has taken as its number of kept steps (README.md), counting in the longer of their steps. That holds even if the partner has finished and left, and the report is then refused as `absent`. A look that's further ahead than the partner may report waits until the partner finishes or it becomes a circular wait.
- In a circular wait, both requests are refused, even if what one waited for has come since. `status` shows the last circular wait until either model gets a `gauge`, `look`, `report`, `take` or `finish` through. A look that's refused as `no_levels` hasn't gone through, and a replay that gets its usual reply has.

**Leaving**
- A model counts as disconnected as soon as its connection ends, or within seconds if it closes its sending side while it's held back. The relay goes on sending the replies that it's owed, for as long as that takes. A plain `resume` or a `drop` doesn't stop that, but `resume` with `force` does. A connection that's taken over is told nothing, and is reset if it was partway through being sent a reply.
- A connection with a model may be silent for any time between requests. Any other is closed after a minute of silence, or of leaving a reply unread.
- A run's balances go to the log when it's dropped or forgotten. But if its first model leaves before a partner joins, it's just forgotten at once.

**Limits**
- A relay that's short of memory gives up nothing that it has kept, and leaving, `status` and `drop` still work. It refuses these as `limit`, and checks a held request again when its wait ends:

  | Request | Refused |
  |-|-|
  | A `join`, or a `report` or `gauge` that isn't a replay, even a repeated gauge | once runs fill 70% of memory |
  | A `take` of a new step, even a model's first | past 73%, or past 75% if its model already has as many inputs kept as it may |
  | Any request, even a replay, a `look` or a repeated `take` | if there's no memory just then to read its line or work out its reply, which can happen to a line of over 16 KB, or in a run with thousands of cells |

  The connection stays open. But those on which long lines are arriving slowly may be closed instead, with `error limit the relay has no room for this connection`.
- The relay takes in up to 4 MiB of requests behind a held one. Once a quarter of its memory is in use, connections get 4% of it between them for this.
- A name is 1 to 64 of `A-Z a-z 0-9 - _ .`, and case matters.
- The limits are 10,000 runs, 100,000 cells for a model, 4 MiB for a line, a step of 0.001 to 1,000,000 s, places from 0 to 1,000,000,000 m, 10^18 liters in each direction, and 10^15 s for a run. A line that's too long closes its connection.
