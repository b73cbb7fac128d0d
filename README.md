# Flood Model Coupler

This is a relay for flood researchers who have one simulation of a river and another of the low fields beside it, and want to run them together. The two models can have different time steps, and different cells along the dike between them. Each connects to the relay over TCP, and reports the water that leaves it. The relay shares that water among the other model's cells and steps, without creating or losing any. It also shows each model the water level on the other side, holds a model back until its input is known, and explains the problem if both are waiting for each other.

## Try it
Build the relay, and start it:

    stet build
    tmp/main --listen 127.0.0.1:9000

In another terminal, run two toy models, in which a flood wave tops a dike and the fields drain back:

    python3 examples/breach.py 127.0.0.1 9000

It prints the levels for each hour, and ends with the balance of the water in each direction:

    flow river fields sent=1199857990 delivered=1199857988 held=2 queued=0 rounding=2 stranded=0
    flow fields river sent=398241858 delivered=398241857 held=1 queued=0 rounding=1 stranded=0

The relay remembers that run, so restart it before you run the example again. Runs are kept only in memory, and stopping the relay leaves no record of them.

There's no sign-in. Anyone who can connect can use any run and take over any model, so listen only on a network that you trust.

## Coupling your own models
A model opens a TCP connection, and sends one line of text for each request. It begins with `join`, which names the run and declares the model's time step and cells. Then at each step it has to **gauge, look, report and take, in that order:**

1. `gauge` gives your own water levels at the start of the step.
2. `look` gets your partner's levels, on your cells.
3. `report` gives the water that leaves you, which you work out from both levels.
4. `take` gets the water that comes in.

After its last step it sends `finish`. examples/breach.py has two such models that you can copy.

To try this by hand, run `nc 127.0.0.1 9000` in two terminals, one for the river and one for the fields. Type what follows each `>`, and you'll get what follows each `<`. Here the river has steps of 60 s and two cells, and the fields have steps of 90 s and three.

    river>  join rhine river 60 0-100 100-200
    river<  joined
    fields> join rhine fields 90 0-50 50-150 150-200
    fields< joined
    river>  gauge 0 3.2 2.9
    river<  gauged 0
    fields> gauge 0 dry -0.5 -1.25
    fields< gauged 0
    fields> look 0
    fields< levels 0 0 3.2 3.05 2.9
    fields> report 0 0 0 0
    fields< reported 0
    fields> take 0
    river>  look 0
    river<  levels 0 0 -0.5 -0.875
    river>  report 0 600 0
    river<  reported 0
    river>  take 0
    river<  input 0 0 60 0 0
    river>  gauge 1 3.1 3
    river<  gauged 1
    river>  look 1
    river<  levels 1 0 -0.5 -0.875
    river>  report 1 402 200
    river<  reported 1
    fields< input 0 0 90 400 450 50
    fields> status rhine
    fields< model river reported=120 taken=60 state=running
    fields< model fields reported=90 taken=90 state=running
    fields< flow river fields sent=1202 delivered=900 held=302 queued=301 rounding=1 stranded=0
    fields< flow fields river sent=0 delivered=0 held=0 queued=0 rounding=0 stranded=0
    fields< end

The fields' `take` got no answer until the river had reported past 90 s. Half of the river's second step is queued for their next one.

A level that you see is up to a step of your partner's old, or more if it skips gauges. So keep each step's flow well short of what would even the levels out. Levels move no water, and a model that doesn't need them can leave out `gauge` and `look`.

Two models that keep to this order never wait in a circle, whatever their steps. If both take before they report, neither can start. If just one does, they can still get stuck where their steps don't line up.

## The protocol
A request is one line of words, and replies come in order. Times are in seconds, and levels and places along the dike are in meters, with up to three decimals. Volumes are whole liters and are never negative, so water that flows back is reported by the model that it leaves. Both models start at time 0, and number their steps from 0.

| Request | Reply | |
|-|-|-|
| `join RUN MODEL SECONDS FROM-TO ...` | `joined` | Declares a time step, and a stretch for each cell. List the cells in order along the dike. They may leave gaps, but not overlap. The two models that name the same run are partners. |
| `gauge STEP LEVEL ...` | `gauged STEP` | Gives the level in each cell at the start of the next step that you have to report. A level is `dry`, or -10000 to 10000. You may skip any step. Until you report it, you may send the same levels again, but not different ones. |
| `look STEP` | `levels STEP TIME LEVEL ...` | Gets the partner's level beside each cell, from its latest gauge at or before the start of the step. TIME is that gauge's. The reply waits until the partner has finished, or has gauged or reported its own step in which that moment falls. You may look at steps in any order, and as often as you like. |
| `report STEP LITERS ...` | `reported STEP` | Gives the water that left each cell during the step. Report every step, even if it's all zeros. |
| `take STEP` | `input STEP FROM TO LITERS ...` | Gets the water that enters each cell during the step. The reply waits until the partner has reported all of it. An input counts as delivered once the relay begins to send it, whether or not you read it. |
| `finish STEPS` | `finished` | Says that this model has reported STEPS steps, and will report no more. It can still take. Its partner's last input stops at that time, so its TO may be early. |
| `status RUN` | lines, then `end` | Shows each model's progress and each direction's balance. Any connection may ask. |
| `resume RUN MODEL` | `resumed report=N take=M` | Takes up a model that was disconnected, and gives its next steps. |
| `resume RUN MODEL force` | as for `resume` | Takes up a model even if it still looks connected, as it can for minutes after a crash. |
| `drop RUN` | as for `status` | Forgets a run that both models have left, so that its name and its memory can be used again. |

A refused request changes no balance, and gets `error CODE explanation`:

| Code | Meaning |
|-|-|
| `bad_request` | The line is malformed. If it isn't a command at all, the connection is closed. |
| `out_of_step` | That step is neither the next one nor one that you may go back to. |
| `circular_wait` | Each model was waiting for the other. Both are told who needs what, and what would let them go on. |
| `ended` | The model that sends this water, or gives these levels, has finished. |
| `no_levels` | The partner made no gauge at or before the start of that step. |
| `absent` | The request has to wait for a partner that has been disconnected for a minute. You may ask again. |
| `exists`, `unknown`, `in_use` | The run or model is already there, isn't there, or is still connected. A gauge or a report that contradicts an earlier one is `exists` too. |
| `limit` | It's beyond a limit in NOTES.md, the step is no longer kept, or the relay is short of memory. |

### Kept steps
The relay keeps each model's **latest 1,000 steps.** For a model with over 5,000 cells, it keeps 5,000,000 divided by the number of cells, rounded down. That's how far back you can take an input again or look, counting the steps that you've taken. It's also how far back you can replay, counting the steps that you've reported. An older step is refused as `limit`, with the oldest that's allowed.

### Memory
A model's kept inputs take up to about 40 MB. Its gauges take about as much if it keeps pace with its partner, and twice that if it runs as far ahead as it may. The relay keeps at most one gauge for each step that can still be looked at, on the cells of whichever model has fewer.

A run keeps its memory until it's forgotten, an hour after both models have left, so `drop` it when you're done. If there's such a run when memory is short, the refusal names the one that has been left for longest, as in `error limit the relay is short of memory, try: drop rhine`. Drop it, and ask again.

## How water and levels are shared
A report's water flows evenly through its step. It goes to the cells that overlap its stretch, in proportion to the overlap. They get all of it, even if they cover only a millimeter of the stretch. Shares are taken of each cell's total since the run began, and rounded down, so rounding errors don't add up. What isn't delivered is held:
- `queued` water belongs to a time that the partner hasn't taken yet.
- `rounding` is the fractions of liters that aren't whole yet. It's under one liter for each pair of cells that overlap.
- `stranded` water came from a cell that none of the partner's overlaps.

For its level, each cell sees the mean of the partner's wet cells that overlap it, weighted by overlap. That's rounded to the nearest millimeter, with halves going to the higher level. It sees `dry` if all that overlap it are dry, and `none` if none overlaps it.

## Sending ahead
You needn't wait for one reply before you send the next request. However slowly you read, the relay keeps your connection, and you get the reply to every request that was carried out, even after you've closed your sending side.
- **Read replies while you send.** A model that only writes can wait for good, since the relay takes in at most 4 MiB of requests while a reply is unread. `resume` with `force`, on a new connection, is the cure.
- **Ask no further ahead than the [kept steps](#kept-steps).** Otherwise a crash would lose the older inputs that you hadn't read.
- **Read your last reply before you exit.** A report counts only once it's answered. If you close while a request is held back, it's dropped with all that follow it, and if you exit with replies unread, requests that are still on their way can be lost too.

## After a lost connection
Connect again, and send `resume` in place of `join`. The first input that you then take may be that of any kept step, or the next new one, so begin with the first that you never read. From there you take each step in order. Only getting an input uses up that choice. A repeated input is word for word the same, never waits, and changes no balance and no `taken` time.

With `force`, the old connection is closed, and its held request is dropped with all that follow it. None of its requests is carried out after `resumed`, so the steps in that reply are right. The model stays connected throughout, and its old wait is over. A partner that's waiting goes on waiting, and the run is kept even if no partner has joined yet.

## Restarting from a saved state
Save your model's state between steps, after a `take`, along with the number of its next step. After a crash:

1. Load that state, and connect again.
2. Send `resume RUN MODEL force` in place of `join`.
3. Run your ordinary loop from the saved step.

After `resumed report=N take=M`, a `gauge` or a `report` for a step before N is a **replay**. It gets the usual reply at once, but isn't booked again, so your partner's inputs and levels don't change. A replayed gauge's levels are ignored, even if its step had none. You may replay steps in any order and as often as you like, even after your `finish`. `look` and `take` give what they gave the first time, and from step N on, all is as usual.

To see this, go on with the example above in a third terminal, where the river starts again and gets a volume wrong:

    again>  resume rhine river force
    again<  resumed report=2 take=1
    again>  report 0 600 0
    again<  reported 0
    again>  report 1 402 199
    again<  error exists this step was reported with other volumes, whose sum is 602
    again>  report 1 402 200
    again<  reported 1

- **Replay the same volumes.** Your partner gets the first ones, so any others are refused, even if their total is the same. The relay can't hand the first ones back. If your model doesn't repeat its results to the liter, log each report before you send it, and use the logged volumes when you replay.
- **After a crash between a step's gauge and its report,** that step isn't a replay, so a different gauge for it gets `exists`. The first one stands, and you can go on.
- **Save often enough** that your saved step is always among the [kept steps](#kept-steps).
- **Have your partner ask again** if it's told `absent` while you restart.

## What's proved
Stet's compiler proves these promises for all steps, cells, volumes and levels, and for any order of requests.

1. **No water is created or lost.** Every liter that's sent is either delivered or held. "Sent" grows by exactly what's reported for the first time, and "delivered" by exactly what's handed over for the first time.
2. **No input comes early.** An input covers only a period that the partner has reported, and each new one begins where the last ended.
3. **Water goes only next door.** Each cell gets exactly its share by the rule above, so it gets water only from cells that overlap it, and from steps that overlap its own.
4. **Levels are right.** A look shows the partner's latest gauge by the start of the step, and each level follows the rule above. It lies between the lowest and the highest of the wet cells beside it.
5. **It doesn't matter which model is faster.** The same reports give the same inputs, and the same gauges give the same levels.
6. **Going back counts nothing twice.** A model that has resumed can have its kept inputs again, unchanged. A replay changes no balance, input or level, and a replayed report is accepted only if it has the same total as the first. The model's earlier connections can no longer gauge, report, take or finish for it.
7. **The two models are never both held back.** A circular wait is declared just when each would wait for the other. A model is held back only until its partner joins, or for an input or a level that isn't known yet, or while it's too far ahead.

It's also proved that the `flow` lines of `status` show the true balances, and that one run's requests move no water in another. The volumes of a `report` and the levels of a `gauge` are read in order, and the volumes of an `input` are written in order. `stet prove --list-claims` lists every claim, and src/promises.stet spells out those about a model's requests.

The proofs are about the code that keeps a run. They assume that the relay has enough memory, and they end with the run, so water that's still held is gone once the run is. Indexes and the ranges of numbers are checked as the relay runs. A bug there would close one connection and undo its half-made change, and the proofs say nothing of that request.

## What's only tested
- **Everything about connections is only tested.** That includes that each one acts for its own model, is woken at once, gets every reply, and is closed when it's taken over.
- **So is the path between a line and its run.** Apart from the order of volumes and levels and the `flow` lines, only the tests check how requests are read and replies are written, and how seconds and meters are converted. They also check that a request reaches the right run just as it was sent, and that its change is kept.
- **So are memory and the limits.** The tests check what a full relay answers and refuses, that the memory for levels doesn't keep growing, and when a run is forgotten. They try the largest sizes, and the limits on runs, connections, cells and lines.
- **So is the advice that the relay gives.** That means the step or the run that a refusal names, and the words that explain a circular wait. It's also only tested that the order of gauge, look, report and take avoids one.
- **A replay with the same total in other cells is caught by a checksum.** It has 64 bits, so it catches a slip, but a model that set out to fool it could.

The tests also compare every reply and `status` with a plain model of the relay (src/plain.tests), in random runs with replays, lost connections and takeovers. They race models that lose replies, restart, and take each other over. `stet test --scripts` runs them all, along with the examples on this page.
