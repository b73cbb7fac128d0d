# Reviews

## 2027-01-07, at da15a1b
There are two bugs, both on a relay that's nearly out of memory. I saw no water lost or made up, and no wrong input or level.

### Bugs
**1. A model's first `take` panics on a full relay, and its connection is reset with no reply.**
- Input: start the relay with `STET_MEMORY=256M`. For N = 0, 1, 2 and so on, until one is refused as `limit` (r53), send these on two new connections, and keep them open:

      river>  join rN river 150 0-100000
      fields> join rN fields 60 0-1 1-2 ... 99999-100000
      river>  report 0 1000000

  Then each of the 53 fields sends `take 0`, in order.
- Right answer: `input 0 0 60 4 4 ...`, since NOTES.md lets a first input through however short memory is. Failing that, `error limit`, on a connection that stays open, as README.md says of a relay that's short of memory.
- What it did: r0 to r25 got their input. The other 27 were reset, and the log has `Panic ... "the shared state can't grow, because the process is near its memory limit"`. After `resume`, `take 0` is reset again, until other runs are dropped. So these models can't get their water, and aren't told why.
- It happened on every try, also at 128M, 512M and 1G, and with 100,000 cells on both sides. It didn't when both models had steps of 60 s.

**2. A model that disconnects from such a relay can count as connected for good.**
- Input: after bug 1, send `resume r52 fields` and `take 0` on a new connection. Close every model's connection, wait 3 s, and send `drop rN` for each run.
- Right answer: every model is `disconnected`, and every run is dropped. That's how a full relay gets its room back.
- What it did: 8 to 21 of the 53 drops got `error in_use a model is connected to rN`, in each of five tries at 256M, and 27 and 63 of 107 in two at 512M. The log has `the cleanup of a ./src/talk.Member didn't finish`. After 70 s more, with memory free again and those sockets gone, `status` still showed `state=running`, `drop` was still refused, and `resume rN river` got `error in_use river is still connected`. `resume` with `force` does work.
- It didn't happen without that extra `resume` and `take` (two tries), or at 128M.

### For the owner to decide
None of these is counted as a bug, but each could hurt a user. I tried each.
- **A model that doesn't repeat its results exactly can't restart with its ordinary loop.** A replayed report with other volumes is `exists`, which is the open question in NOTES.md. So is `gauge 0 3.002` after `gauge 0 3.001`, a crash before `report 0`, and `resumed report=0`. That's a likely place to crash, and README.md's steps for a restart don't warn of it.
- **A model can't run on for long after its partner has finished and left.** With equal steps, its `report 1000` waits, and is refused as `absent`. Asking again can't help. Also, only its first `take` past the partner's end is `ended`. Those for later steps are `out_of_step`.
- **A cell that's barely covered gives away all its water.** 1,000,000 liters from `0-1000` all went to `999.999-2000`, and none was stranded. A slip of 1 mm in a cell's edge can do that, with no warning.
- **A resumed model can skip an input that it never read.** After a lost `input 0`, `take 1` is accepted, `take 0` is then `out_of_step` until another `resume`, and the water counts as delivered.
- **Anyone can take over any model,** and report or take its water. The old connection is told nothing.
- **A relay with no room for another connection refuses `resume ... force` too,** though it would replace one.
- **Stopping the relay loses every run,** and logs no balances, even on SIGTERM.

### What else I tried
- 2,000 random runs over real sockets, against a separate model in exact arithmetic. They had gaps between cells, dry cells, skipped gauges, unequal ends, lost replies, takeovers and replays. Every reply agreed, as did the totals sent and delivered.
- Lines cut off by a close or by silence, half-closed sockets, CR LF, tabs, odd spellings of numbers, numbers past 64 bits, 10^18 liters, and the longest names.
- Holding a model back for over two minutes with 21 MB of reports behind it, the minute before `absent`, and the log lines for 3,000 dropped runs.
- 100,000 cells on both sides with levels (300 steps in 15 s, in 180 MB), 12,000 connections, and long bursts of requests, which delayed another caller by 21 ms at most. A `take` costs 2 ms if the partner has 100,000 cells, even for a model with one.
- Up to 30 large runs in the ordinary loop until memory ran out, which were refused as `limit`, as they should be.

I didn't wait the hour for a run to be forgotten.
