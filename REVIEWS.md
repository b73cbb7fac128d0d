# Reviews

## 2027-01-07, at da15a1b
There are two bugs, both on a relay that's nearly out of memory. I saw no water lost or made up, and no wrong input or level.

### Bugs
**1. A model's first `take` panics on a full relay, and its connection is reset with no reply.**
- Input: start the relay with `STET_MEMORY=256M`. For N = 0, 1, 2 and so on, until one is refused as `limit` (r53), send these on two new connections, and keep them open:

      river>  join rN river 150 0-100000
      fields> join rN fields 60 0-1 1-2 ... 99999-100000
      river>  report 0 1000000

  Then each of the 53 fields sends `take 0`, in order.
- Right answer: `input 0 0 60 4 4 ...`, since NOTES.md lets a first input through however short memory is. Failing that, `error limit`, on a connection that stays open, as README.md says of a relay that's short of memory.
- What it did: r0 to r25 got their input. The other 27 were reset, and the log has `Panic ... "the shared state can't grow, because the process is near its memory limit"`. After `resume`, `take 0` is reset again, until other runs are dropped. So these models can't get their water, and aren't told why.
- It happened on every try, also at 128M, 512M and 1G, and with 100,000 cells on both sides. It didn't when both models had steps of 60 s.

**2. A model that disconnects from such a relay can count as connected for good.**
- Input: after bug 1, send `resume r52 fields` and `take 0` on a new connection. Close every model's connection, wait 3 s, and send `drop rN` for each run.
- Right answer: every model is `disconnected`, and every run is dropped. That's how a full relay gets its room back.
- What it did: 8 to 21 of the 53 drops got `error in_use a model is connected to rN`, in each of five tries at 256M, and 27 and 63 of 107 in two at 512M. The log has `the cleanup of a ./src/talk.Member didn't finish`. After 70 s more, with memory free again and those sockets gone, `status` still showed `state=running`, `drop` was still refused, and `resume rN river` got `error in_use river is still connected`. `resume` with `force` does work.
- It didn't happen without that extra `resume` and `take` (two tries), or at 128M.

### For the owner to decide
None of these is counted as a bug, but each could hurt a user. I tried each.
- **A model that doesn't repeat its results exactly can't restart with its ordinary loop.** A replayed report with other volumes is `exists`, which is the open question in NOTES.md. So is `gauge 0 3.002` after `gauge 0 3.001`, a crash before `report 0`, and `resumed report=0`. That's a likely place to crash, and README.md's steps for a restart don't warn of it.
- **A model can't run on for long after its partner has finished and left.** With equal steps, its `report 1000` waits, and is refused as `absent`. Asking again can't help. Also, only its first `take` past the partner's end is `ended`. Those for later steps are `out_of_step`.
- **A cell that's barely covered gives away all its water.** 1,000,000 liters from `0-1000` all went to `999.999-2000`, and none was stranded. A slip of 1 mm in a cell's edge can do that, with no warning.
- **A resumed model can skip an input that it never read.** After a lost `input 0`, `take 1` is accepted, `take 0` is then `out_of_step` until another `resume`, and the water counts as delivered.
- **Anyone can take over any model,** and report or take its water. The old connection is told nothing.
- **A relay with no room for another connection refuses `resume ... force` too,** though it would replace one.
- **Stopping the relay loses every run,** and logs no balances, even on SIGTERM.

### What else I tried
- 2,000 random runs over real sockets, against a separate model in exact arithmetic. They had gaps between cells, dry cells, skipped gauges, unequal ends, lost replies, takeovers and replays. Every reply agreed, as did the totals sent and delivered.
- Lines cut off by a close or by silence, half-closed sockets, CR LF, tabs, odd spellings of numbers, numbers past 64 bits, 10^18 liters, and the longest names.
- Holding a model back for over two minutes with 21 MB of reports behind it, the minute before `absent`, and the log lines for 3,000 dropped runs.
- 100,000 cells on both sides with levels (300 steps in 15 s, in 180 MB), 12,000 connections, and long bursts of requests, which delayed another caller by 21 ms at most. A `take` costs 2 ms if the partner has 100,000 cells, even for a model with one.
- Up to 30 large runs in the ordinary loop until memory ran out, which were refused as `limit`, as they should be.

I didn't wait the hour for a run to be forgotten.

## 2027-01-07, a second look, at f7f211a
There are two more bugs. In both, a model that sends its requests ahead and reads its inputs as it computes is cut off, and loses water for good. Neither needs a full relay. The code hasn't changed since the review above, so its two bugs stand. Bug 1 also hit 27 of 54 runs when both models had steps of 60 s, so it doesn't need unequal steps.

### Bugs
**3. A model that's reading steadily is disconnected for not reading, and thousands of its inputs are lost.**
- Input: on two connections, with the relay's defaults:

      river>  join r river 36000 0-3
      fields> join r fields 1 0-1 1-2 2-3
      river>  report 0 108000000
      river>  finish 1

  The fields send `take 0` to `take 35999` at once (385 KB), and close their sending side, as `nc -N` does at the end of a file. They then read one line a second, from Python's `socket.makefile()`. None of these takes is held back. To save time, read at full speed after seven minutes.
- Right answer: 36,000 inputs of `1000 1000 1000`. NOTES.md lets a model take any time to read a reply, and disconnects one only if it "still doesn't read".
- What it did: after about 140 s, and as many lines read, the fields were `disconnected`. The log said `closing a connection that sends requests, but doesn't read the replies`. In one try, they could read 9,847 inputs (29,541,000 liters) before the reset, while `status` showed `delivered=52185000`. After `resume`, `take 9847` got `error limit the oldest step that's still kept is 16395`. So 19,644,000 liters count as delivered, and can never be had.
- It happened in five tries of five, and also at 2 and 4 lines a second, but not at 10. If the sending side stays open, all 36,000 arrive.
- It needs no close if over 4 MiB is sent ahead. With 200,000 steps of `report K 0 0 0` and `take K` from a second thread, three tries of three lost about 4,100 inputs. Models with 100 and 1,000 cells, at 1 s and 10 s a step, were cut off too, but their inputs were still kept.

**4. With fewer such requests, the last inputs are lost, and the relay shows nothing wrong.**
- Input: as for bug 3, but with `join r river 15000 0-3`, `report 0 45000000`, and `take 0` to `take 14999`.
- Right answer: all 15,000 inputs, for the same reason.
- What it did: the fields were `disconnected` within 16 s, and `status` showed `sent=45000000 delivered=45000000 held=0`. They went on reading, but got only 9,695 to 12,000 inputs before a reset, in five tries of five. Nothing was logged. After `resume`, the next unread step got `error limit the oldest step that's still kept is 14000`.
- All arrived if the fields had caught up after 200 s, but not after 300 s. They also did with 7,200 takes, or with the sending side left open.

### For the owner to decide
None of these is counted as a bug, but each could hurt a user. I tried each.
- **A model that asks far ahead can't get all its unread inputs back after a crash.** One sent 3,600 takes, read 10 and died. All 3,600 counted as delivered, and only the last 1,000 were kept. README.md gives that limit, but doesn't warn against asking further ahead.
- **A model that sends its last lines and exits without reading loses most of them.** Of 10 reports and a `finish`, only 2 reports were booked, in ten tries of ten. NOTES.md speaks of dropping requests only behind one that's held.
- **Finished runs can stall every live one for an hour.** With `STET_MEMORY=1G`, nine runs of 5,000 cells and 1,000 steps finished and left, with `held=0`. The tenth was refused as `limit` at step 77, and so was a report of 0 liters in a run of one cell. `drop` is the cure, but the refusal doesn't say so, and no request lists the runs.
- **`resume` can't check a model's step or cells.** A model that restarts with an edited grid of the same size is taken up, and its water goes by the old grid.
- **A restart before the partner has joined gets `unknown`,** if it follows README.md's steps. It has to `join` then, but that's `exists` once the partner has come.
- **Two models whose cells don't overlap at all are both told `joined`.** Every input is zeros, and only `status` shows the water as stranded.
- **Once a model has left, nothing shows whether it finished or crashed.** `status` and the log are the same for both.
- **A model that pauses for a minute partway through a line is closed with no message.** That can happen if it writes each cell through a buffer as it computes.

### What else I tried
- 4,152 random circular waits, with takes, looks and full backlogs. Both models got the same words. I followed each cure that names a model, unless it took over 5,000 reports, and each ended the other's wait.
- A run of 1,500,000 and 1,000,000 steps with levels, in which every liter arrived, and 20,000 runs that were joined, taken over and dropped. Memory stayed flat. Kept inputs and levels took no more than the pages say, at 5,000 and 100,000 cells.
- 9,000 models that close or reset at once, half of them held back. All their runs could be dropped.
- Up to 16 models of 100,000 cells that replay at once on a full relay, and 400 strangers that each leave 4 MB of a line unfinished. The models got every reply.
- Huge exponents, numbers of 4 million digits, Fortran's spellings, blank lines, NUL and bytes that aren't UTF-8.
- The hour before a run is forgotten. 10,000 runs were all there at 58 minutes, and all gone and logged at 62, as were those of a full relay. A run was kept if one model was still connected, or had resumed at 59 minutes.
- Models that were silent, held back, or left large replies unread for that hour, with their sending side open. All went on as they should.
