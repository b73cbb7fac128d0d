# Flood Model Coupler

A TCP relay that passes water between a river simulation and a lowland simulation, whose time steps and boundary cells differ. It shares each reported volume among the partner's cells and steps, shows each model the water level on the other side, holds a model back until its input is known, keeps running balances and explains circular waits.

    stet build
    tmp/main --listen 127.0.0.1:9000
    python3 examples/breach.py 127.0.0.1 9000    # two toy models, in another terminal

There's no sign-in, and anyone who can connect can take over any model, so listen only on a network that you trust. Runs are kept in memory.

## An example
The river has steps of 60 s and two cells. The fields have steps of 150 s and three.

    river>  join rhine river 60 0-100 100-200
    river<  joined
    fields> join rhine fields 150 0-50 50-150 150-200
    fields< joined
    fields> take 0
    river>  report 0 600 0
    river<  reported 0
    river>  report 1 600 100
    river<  reported 1
    river>  report 2 402 200
    river<  reported 2
    fields< input 0 0 150 700 800 100
    fields> status rhine
    fields< model river reported=180 taken=0 state=running
    fields< model fields reported=0 taken=150 state=running
    fields< flow river fields sent=1902 delivered=1600 held=302 queued=301 rounding=1 stranded=0
    fields< flow fields river sent=0 delivered=0 held=0 queued=0 rounding=0 stranded=0
    fields< end

The fields got no answer until the river had reported past 150 s. Half of the river's third step is queued for their next one.

## Passing levels
Flow over a dike depends on the level on both sides. So at each step, **gauge, look, report and take, in that order:**

1. `gauge` gives your own levels at the start of the step.
2. `look` gets your partner's, on your cells.
3. `report` gives the water that leaves you, which you work out from both levels.
4. `take` gets the water that comes in.

Two models that do this never wait in a circle, whatever their steps. examples/breach.py shows it. With the models above, a run would begin:

    river>  gauge 0 3.2 2.9
    river<  gauged 0
    fields> gauge 0 dry -0.5 -1.25
    fields< gauged 0
    fields> look 0
    fields< levels 0 0 3.2 3.05 2.9
    river>  look 0
    river<  levels 0 0 -0.5 -0.875

A level that you see is up to a step of your partner's old, or more if it skips gauges. So keep each step's flow well short of what would even the levels out. Levels move no water, and a model needn't use them.

## Sending ahead
You needn't wait for one reply before you send the next request. However slowly you read, the relay keeps your connection, and you get the reply to every request that was carried out, even after you've closed your sending side.
- **Read replies while you send.** A model that only writes can wait for good, since the relay takes in at most 4 MiB of requests while a reply is unread. `resume` with `force`, on a new connection, is the cure.
- **Ask no further ahead than the relay keeps inputs,** which is 1,000 steps, or fewer with over 5,000 cells. An input counts as delivered before you read it, so a crash would lose the older ones.
- **Read your last reply before you exit.** A report counts only once it's answered. If you close while a request is held back, it's dropped with all that follow it, and if you exit with replies unread, requests that are still on their way can be lost too.

## Restarting from a saved state
Save your model's state between steps, after a `take`, along with the number of its next step. After a crash:

1. Load that state, and connect again.
2. Send `resume RUN MODEL force` in place of `join`.
3. Run your ordinary loop from the saved step.

After `resumed report=N take=M`, a `gauge` or a `report` for a step before N is a **replay**. It gets the usual reply at once, but isn't booked again, so your partner's inputs and levels don't change. `look` and `take` give what they gave the first time. From step N on, all is as usual. If the river of the first example had saved its state before step 0:

    river>  resume rhine river force
    river<  resumed report=3 take=0
    river>  report 0 600 0
    river<  reported 0
    river>  report 1 600 99
    river<  error exists this step was reported with other volumes, whose sum is 700
    river>  report 1 600 100
    river<  reported 1

- **Replay the same volumes.** Your partner gets the first ones, so any others would lose water or create it, and they're refused. If your model doesn't repeat its results to the liter, log each report before you send it, and use the logged volumes when you replay. A replayed gauge's levels are ignored.
- **After a crash between a step's gauge and its report,** that step isn't a replay, so a different gauge for it gets `exists`. The first one stands, and you can go on.
- **Save often enough.** You may replay your latest 1,000 reported steps. With over 5,000 cells, that's 5,000,000 divided by the number of cells, rounded down, as for inputs. An older step is refused as `limit`, with the oldest that you may replay.
- You may replay steps in any order and as often as you like, even after your `finish`. A replay doesn't use up the choice of input that `resume` gives.
- Once you've been disconnected for a minute, a partner that has to wait for you is told `absent`, and should ask again.

## The protocol
A request is one line of words, and replies come in order. Volumes are whole liters. Times are in seconds, and levels and places along the dike in meters, with up to three decimals. Both models start at time 0, and number their steps from 0.

| Request | Reply | |
|-|-|-|
| `join RUN MODEL SECONDS FROM-TO ...` | `joined` | Declares a time step, and a stretch for each cell. List the cells in order along the dike. They may leave gaps, but not overlap. The two models that name the same run are partners. |
| `gauge STEP LEVEL ...` | `gauged STEP` | The level in each cell at the start of the next step that you have to report. A level is `dry`, or -10000 to 10000. You may skip any step. Until you report it, you may send the same levels again, but not different ones. |
| `look STEP` | `levels STEP TIME LEVEL ...` | The partner's level beside each cell, from its latest gauge at or before the start of the step. TIME is that gauge's. The reply waits until the partner has finished, or has gauged or reported its own step in which that moment falls. |
| `report STEP LITERS ...` | `reported STEP` | The water that left each cell during the step. Report every step, even if it's all zeros. |
| `take STEP` | `input STEP FROM TO LITERS ...` | The water that enters each cell during the step. The reply waits until the partner has reported all of it. |
| `finish STEPS` | `finished` | Says that this model has reported STEPS steps, and will report no more. It can still take. Its partner's last input stops at that time, so its TO may be early. |
| `status RUN` | lines, then `end` | Each model's progress and each direction's balance. Any connection may ask. |
| `resume RUN MODEL` | `resumed report=N take=M` | Takes up a model that was disconnected, and gives its next steps. If there are inputs that you never read, take them again. |
| `resume RUN MODEL force` | as for `resume` | Takes up a model even if it still looks connected, as it can for minutes after a crash. |
| `drop RUN` | as for `status` | Forgets a run that both models have left, so that its name can be used again. |

An input counts as delivered once the relay begins to send it. The relay can't know what a model has read, so **it keeps each model's latest 1,000 inputs.** For a model with over 5,000 cells, it keeps 5,000,000 divided by that number of cells, rounded down.

After each `resume`, the first input that you take may be that of any kept step, or the next new one. From there you take each step in order, through the kept ones and on into new ones. A step that's no longer kept is refused as `limit`, with the oldest step that is, and a refusal doesn't use up the choice. A repeated input is word for word the same, never waits, and changes no balance and no `taken` time.

You may look at any step, in any order and as often as you like, back to the oldest whose input is still kept. An older one is refused as `limit` in the same way. A look doesn't use up the choice that `resume` gives.

With `force`, the old connection is closed, and its held request is dropped with all that follow it. None of its requests is carried out after `resumed`, so the steps in that reply are right. The model stays connected throughout, and its old wait is over. A partner that's waiting goes on waiting, and the run is kept even if no partner has joined yet.

A refused request changes no balance, and gets `error CODE explanation`:

| Code | Meaning |
|-|-|
| `bad_request` | The line is malformed. If it isn't a command at all, the connection is closed. |
| `out_of_step` | That isn't the next step, or a replay. |
| `circular_wait` | Each model was waiting for the other. Both are told who needs what, and what would let them go on. |
| `ended` | The model that sends this water, or gives these levels, has finished. |
| `no_levels` | The partner made no gauge at or before the start of that step. |
| `absent` | The request has to wait for a partner that has been disconnected for a minute. You may ask again. |
| `exists`, `unknown`, `in_use` | The run or model is already there, isn't there, or is still connected. A different gauge for your next step is `exists` too, and so is a replayed report with different volumes. |
| `limit` | It's beyond a limit in NOTES.md, the step is no longer kept, or the relay is short of memory. |

Runs keep their memory for an hour after both models have left, so `drop` a run when you're done with it. If there's such a run when memory is short, the refusal names the one that has been left for longest, as in `error limit the relay is short of memory, try: drop rhine`. Drop it, and ask again.

There's never a circular wait if both models keep to the order above, or leave out levels, and report each step and then take its input. If both take first, neither can start. If just one does, they can still get stuck where their steps don't line up.

## How water is shared
A report's water flows evenly through its step. It goes to the cells that overlap its stretch, in proportion to the overlap. They get all of it, even if they cover only a little of the stretch. Shares are taken of each cell's total since the run began, and rounded down, so rounding errors don't add up. What isn't delivered is held:
- `queued` water belongs to a time that the partner hasn't taken yet.
- `rounding` is the fractions of liters that aren't whole yet. It's under one liter for each pair of cells that overlap.
- `stranded` water came from a cell that none of the partner's overlaps.

## How levels are shared
Each cell sees the mean of the partner's wet cells that overlap it, weighted by overlap. That's rounded to the nearest millimeter, with halves going to the higher level. It sees `dry` if all that overlap it are dry, and `none` if none overlaps it.

The relay keeps at most one gauge for each step that can still be looked at, on the cells of whichever model has fewer. A model's gauges take up to about 40 MB if it keeps pace with its partner, and twice that if it runs as far ahead as it may.

## What's proved
These hold for all steps, cells, volumes and levels, and any order of requests, in the code that keeps a run. They assume that the relay has enough memory, and they end with the run: water that's still held is gone once the run is dropped or forgotten, or the relay stops.

**Water**
- Every liter sent is delivered or held. A run begins with none. "Sent" grows by exactly what's reported for the first time, and "delivered" by exactly what's handed over for the first time, whether or not the model reads it. No input and no held amount is negative.
- Apart from replays, each volume is booked to the cell and the step that it was reported for. Only a model's own `report` moves its reported time, and only its own `finish` ends its flow. A request that's refused or held back moves no water.
- An input covers only a period that the partner has reported. Each new one begins where the last ended, and is cut short only by the partner's `finish`.
- Each cell gets exactly its share of the reports, by the rule above. It gets water only if some was reported for an overlapping cell, in a step that overlaps the input's period.
- The same reports give the same inputs, whichever model runs faster.
- In the `flow` lines of `status`, water is `queued` only until the partner's steps reach it. After that it's `stranded` if its cell overlaps none of the partner's, and only then. `rounding` is 0, or less than the number of overlapping pairs.
- A model that has resumed can take any of its kept inputs, and then each later one that's kept, with no wait. Each has the same step, times and volumes as the first time, and isn't counted again. An older step is refused as `limit`.
- Each input is for the step after the one before, unless the model has resumed in between. Only getting an input uses up the choice that `resume` gives.

**Levels**
- Apart from replays, each gauge is booked to the cells and the step that it was given for. Only a model's own `gauge` adds one, for its next step and before its `finish`, and none is ever changed.
- A look shows the partner's latest gauge at or before the start of the step, with that gauge's time. Each cell gets exactly its level by the rule above. It's `no_levels` only if there's no such gauge.
- A level lies between the lowest and the highest of the wet cells that overlap its cell.
- A look is answered only once it's settled, which means that the partner can add no gauge at or before the start of the step. The same gauges give the same levels. So the answer doesn't depend on which model is faster, or on when you ask again.
- A look is refused as `limit` just when its step is older than the kept inputs, or starts beyond the limit on a run's time.
- A `gauge` or a `look` moves no water, and doesn't use up the choice that `resume` gives.

**Replaying**
- A replay changes no balance, time, input or level, never waits, and doesn't use up the choice that `resume` gives.
- Only `resume` allows replays, and only of the steps before the N that it answers. Until a model finishes, a gauge or a report for any other step but its next is `out_of_step`.
- A replay is `limit` if it's older than the latest 1,000 reported steps (fewer with over 5,000 cells), or else `bad_request` if it has the wrong count of cells. Otherwise a gauge gets its usual reply, and so does a report with the same volumes as the first time.
- Whenever a model is told `reported`, just as many liters are booked for that step as it sent. So a replay with another total is refused.

**Waiting**
- A `report`, `take` or `finish` goes through if it's the next step, is within the limits and has nothing to wait for. So does a `gauge`, unless it differs from one for the same step. A `look` at any step within the limits is answered once it's settled. But a held request that was part of a circular wait is refused, even if what it waited for has come since.
- A model is held back only until its partner joins, until its input has been reported, until its look is settled, or while it's as far ahead as NOTES.md allows. It's refused as `absent` only if it would have to wait, and its partner has been gone for a minute.
- The two models are never both held back. A circular wait is declared just when each would wait for the other. The one that asked last is told at once, and the same words are kept for the other, unless it disconnects or is taken over.

**Taking over**
- `resume` succeeds just when the model is in the run, and is disconnected or `force` is given. It gives the model's next steps, ends its wait, and leaves its partner as it was.
- Each `join` and `resume` gives its connection a new pass, which is its right to act for the model. After a `resume`, that pass alone is honored for the model, and one that has lapsed is never honored again, even in a later run of the same name.
- A `gauge`, `look`, `report`, `take`, `finish` or disconnection that comes with a lapsed pass changes nothing.

**Other runs, and the wire**
- A `gauge`, `look`, `report`, `take`, `finish` or `drop` changes no other run. Joining, leaving and resuming move no water in any run.
- `drop` is refused while a model counts as connected.
- The volumes of a `report` and the levels of a `gauge` are read in order, and the volumes of an `input` are written in order.

**Checked at run time:** indexes and the ranges of numbers. A bug there would close one connection, and undo any change to its run that was half made. The proofs say nothing of that request.

**Only tested:**
- Serving a connection (src/talk.stet): that it acts for its own model, is woken at once, and leaves its run when it ends. It gets every reply, however far ahead it sends, however slowly it reads, and whether or not it has closed its sending side. A connection that's taken over is closed at once, and its `status` and `drop` requests are dropped too.
- Handing a request to its run (src/state.stet): that the run gets the cells and step of a `join`, and the name and `force` of a `resume`, just as they were sent, that the run's change is kept, and that `status` shows the run that was named.
- That a relay that's short of memory answers each request or refuses it with nothing changed (src/memory.stet), and which run the refusal names. Leaving, `status` and `drop` still work, though a held model's close can be stuck behind its later requests (NOTES.md).
- Splitting a line into words, reading the other requests, converting seconds and meters, and writing the other replies and the `model` lines of `status`.
- That a replay is refused if it has the same total, but in other cells. The relay keeps each report's total and a 64-bit checksum, not its volumes, so a model that set out to fool it could.
- The step that a refusal names, the words that explain a circular wait, and that the order above, or reporting first, avoids one.
- That the memory for levels doesn't keep growing.
- That a run is forgotten only an hour after both models have left.
- The limits on runs, connections, cells and lines, and the largest sizes.

The tests also compare every reply and `status` with a plain model (src/plain.tests), in random runs of gauges, looks, reports, takes, finishes, replays, lost connections and takeovers. They race two models that lose replies, two that restart from saved states, and a busy connection with those that take it over.

slow/readers.sh has models read one input a second for seven minutes. The gate runs only its quick form, so run it after a change to how replies are sent.
