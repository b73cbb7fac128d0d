# Notes

## Rules that must always hold
1. Every whole liter that I send is either delivered or still held, whatever the rounding. None is delivered twice.
2. I never receive input for a period that my partner hasn't finished reporting.
3. Water goes only to cells that overlap the stretch it came from.
4. Each cell gets its fair share at the right time. Rounding never builds up in favor of one cell, however long the run.
5. I'm held back only while there's something to wait for. If my partner and I wait for each other, we're both told why.
6. The same reports give the same inputs, whichever model runs faster.
7. After a lost connection I can get back every kept input, unchanged, and no liter is counted twice.
8. Only one connection at a time acts for my model. Once I've taken it over, nothing that the old connection sent or does changes the run.
9. A level that I'm given lies between the lowest and the highest of the wet cells that overlap mine, so still water stays still.
10. A level is never from later than the start of my step. It's the same whichever model runs faster, and whenever I ask again, even after a lost connection.
11. Levels move no water, and their memory doesn't keep growing as a run goes on, even if nobody looks.
12. Two models that gauge, look, report and take at each step, in that order, never wait in a circle.
13. A replay never changes the inputs or the levels that my partner gets.
14. While my connection is sound and not taken over, I get the reply to every request that was carried out, however slowly I read.
15. However full the runs make the relay, my request gets its answer or a refusal, and a model that has left counts as disconnected. The exception is a held model whose close is stuck behind more requests than the relay can take in. It goes on looking connected, and `resume` with `force` takes it up.

## Other rules
- A run has two models. A river with fields on both banks needs two runs, and the relay can't see a circular wait that passes through several runs.
- A cell that the partner covers only in part gives all of its water to the cells that overlap it, even if that's 1 mm of a kilometer. If none does, its water stays held, and is shown as stranded.
- Runs are kept in memory, and end with the relay, with no record of the water that they held.
- There's no sign-in, not even for `force`. Anyone who can reach the port may use any run, and take over any model.
- Water flows both ways, each with its own balance. A volume is never negative, so water that returns is reported by the model that it leaves.
- A model's `gauge`, `look`, `report`, `take` and `finish` wait until its partner has joined, with no time limit. Their step and their count of cells are checked after that.
- A report waits while its model is 1,000 steps ahead of what its partner has taken, counting in the longer of their steps. With over 5,000 cells, that's 5,000,000 divided by the number of cells. If both wait in this way, it's a circular wait.
- A model can get only that usual distance ahead of a partner that has finished and left. Its reports are then refused as `absent`.
- Fractions of liters that are left when a run ends stay held. Handing them out at `finish` would make an input depend on which model was faster.
- `status` shows the last circular wait until either model gets a `gauge`, `look`, `report`, `take` or `finish` through. A look that's refused as `no_levels` hasn't gone through, and a replay that gets its usual reply has.
- A model's state is `running`, `waiting_for_partner`, `waiting_for_input`, `waiting_for_room`, `waiting_for_levels`, `finished` or `disconnected`.
- A model that closes its sending side while it's held back counts as disconnected, and the request that was held is dropped, with any that follow it. The relay sees that within seconds, unless more requests are in the way than it can take in. That's 4 MiB, or less if memory is short. Once a quarter of it is in use, connections get 4% between them for this. Until it does, only `resume` with `force` takes the model up, and its partner can be told of a circular wait with it.
- When a model's connection ends, the model counts as disconnected at once, but the relay goes on sending the replies that it's owed, for as long as that takes. A plain `resume` or a `drop` doesn't stop that, but `resume` with `force` does.
- A connection that's taken over is told nothing. If it was partway through being sent a reply, it's reset.
- A run is forgotten an hour after both models have left, and its balances go to the log. If its first model leaves before a partner joins, it's forgotten at once.
- A connection with a model may be silent for any time between requests, and take any time to read a reply. Any other is closed after a minute.
- While a reply is unread, the relay takes in up to 4 MiB of later requests. A model is never disconnected for not reading, so one that only writes can wait for good. `resume` with `force` is the cure.
- A `join`, a `report` or a `gauge`, even a repeated one, is refused as `limit` once runs fill 70% of the relay's memory. A replay isn't. A `take` of a new step, even a model's first, is refused past 73%, or past 75% if its model already has as many inputs kept as it may. A request that was held back is checked again when its wait ends. Nothing kept is given up to make room. Kept inputs take up to about 40 MB for each model.
- Any request, even a replay, a `look` or a repeated `take`, is refused as `limit` if there's no memory just then to read its line or to work out its reply. That can happen to a line of over 16 KB, or in a run with thousands of cells. The connection stays open. But if long lines are arriving slowly while memory is short, their connections may be closed instead, with `error limit the relay has no room for this connection`.
- A level is read as times and places are, by its value. So `1`, `+1.0`, `1.0000` and `1e0` are the same level.
- A look that's further ahead than its partner may report is held like any other, until the partner finishes or it becomes a circular wait.
- A gauge stands even if its model finishes without reporting that step.
- A replayed `report` with other volumes than the first is refused as `exists`, even if its total is the same. The first volumes aren't handed back.
- A replayed `gauge` gets `gauged STEP` whatever its levels, even for a step that had no gauge. The partner never sees them.
- A replay's step is checked before its count of cells, as for any `gauge` or `report`.
- If all the steps before the N of `resumed report=N` have become too old to replay, the refusal names the oldest step that another `resume` would allow.
- A name is 1 to 64 of `A-Z a-z 0-9 - _ .`, and case matters.
- The limits are 10,000 runs, 100,000 cells for a model, 4 MiB for a line, a step of 0.001 to 1,000,000 s, places from 0 to 1,000,000,000 m, 10^18 liters in each direction, and 10^15 s for a run. A line that's too long closes its connection.
