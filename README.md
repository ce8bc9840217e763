# Who Is on the Bus

An espresso machine's boiler, pump, grinder and panel boards share one wire and speak in fixed
slots. Each frame carries the sender's list of live boards. A board counts the frames that agree and
disagree with its own list, and unless the agreeing ones win, it goes quiet and listens for a round
before it rejoins. This command simulates missed frames and resets, and prints every board's list
and drinks, slot by slot. It also shows how a drink that takes time stops when it loses a board, or
when someone presses the stop button.

## Running it

    stet build
    tmp/main --slots 11 --miss grinder@3 --order espresso@7 --order tea@7

```
Each board shows its list, agreeing:disagreeing frames and drinks after the slot.
Lists: B boiler, P pump, G grinder, N panel. Drinks: e espresso, t tea, m milk, w water.

slot  owner    frame  boiler          pump            grinder         panel
   0  boiler   BPGN   BPGN 1:0 etmw   BPGN 4:0 etmw   BPGN 3:0 etmw   BPGN 2:0 etmw
   1  pump     BPGN   BPGN 2:0 etmw   BPGN 1:0 etmw   BPGN 4:0 etmw   BPGN 3:0 etmw
   2  grinder  BPGN   BPGN 3:0 etmw   BPGN 2:0 etmw   BPGN 1:0 etmw   BPGN 4:0 etmw
   3  panel    BPGN   BPGN 4:0 etmw   BPGN 3:0 etmw   BPG- 1:0 ----   BPGN 1:0 etmw
      * grinder misses the frame
   4  boiler   BPGN   BPGN 1:0 etmw   BPGN 4:0 etmw   -PG- 1:1 ----   BPGN 2:0 etmw
   5  pump     BPGN   BPGN 2:0 etmw   BPGN 1:0 etmw   --G- 1:2 ----   BPGN 3:0 etmw
   6  grinder  none   BP-N 2:0 -tmw   BP-N 1:0 -tmw   ---- 1:0 quiet  BP-N 3:0 -tmw
      * grinder goes quiet: 1 agreeing, 2 disagreeing
   7  panel    BP-N   BP-N 3:0 -tmw   BP-N 2:0 -tmw   BP-N 2:0 quiet  BP-N 1:0 -tmw
      * panel refuses espresso: missing grinder
      * panel starts tea
   8  boiler   BP-N   BP-N 1:0 -tmw   BP-N 3:0 -tmw   BP-N 3:0 quiet  BP-N 2:0 -tmw
   9  pump     BP-N   BP-N 2:0 -tmw   BP-N 1:0 -tmw   BP-N 4:0 quiet  BP-N 3:0 -tmw
  10  grinder  BPGN   BPGN 3:0 etmw   BPGN 2:0 etmw   BPGN 1:0 etmw   BPGN 4:0 etmw
      * grinder joins: 4 agreeing, 0 disagreeing
```

| Option | What it does |
|-|-|
| `-n`, `--slots 40` | Runs this many slots, numbered from 0. The default is 20. |
| `--cold` | Starts with the machine just switched on, and not already running. |
| `--miss pump,panel@4` | These boards hear nothing in these slots. `all@4-7` names every board, and a range. |
| `--reset grinder@4-11` | These boards lose their memory, and are down through these slots. |
| `--order espresso@5` | Asks the panel for a drink at the end of the slot. The drink takes no time. |
| `--order tea@5+3` | Asks for a timed drink, which takes this many rounds: a whole number from 1. |
| `--stop 8` | Presses the panel's stop button at the start of the slot. |
| `--miss-rate 0.1` | Each board misses each frame with this chance. |
| `--reset-rate 0.02` | Each board is reset in each slot with this chance. |
| `--seed 7` | Chooses the random faults. The same seed gives the same run. The default is 1. |

`--miss`, `--reset`, `--order` and `--stop` can be repeated. The exit code is 2 for a wrong option,
including an event that starts after the last slot, and 1 if the table couldn't be written. A closed
pipe ends the command quietly, with 141.

Every drink needs the panel. Water also needs the pump, milk the boiler, and tea both. Espresso
needs all four boards.

The rules that one board follows are in src/board.stet, src/drinks.stet and src/job.stet, and the
simulated wire is in src/bus.stet. NOTES.md has the finer rules.

## Timed orders
Here the pump dies in the first round of a tea, and the boiler stops three slots later.

    tmp/main --slots 10 --order tea@2+3 --order milk@4 --reset pump@6

```
slot  owner    frame  boiler          pump            grinder         panel
   0  boiler   BPGN   BPGN 1:0 etmw   BPGN 4:0 etmw   BPGN 3:0 etmw   BPGN 2:0 etmw
   1  pump     BPGN   BPGN 2:0 etmw   BPGN 1:0 etmw   BPGN 4:0 etmw   BPGN 3:0 etmw
   2  grinder  BPGN   BPGN 3:0 etmw   BPGN 2:0 etmw   BPGN 1:0 etmw   BPGN 4:0 etmw
      * panel starts tea
   3  panel    BPGN+t BPGN 4:0 eTmw   BPGN 3:0 eTmw   BPGN 2:0 etmw   BPGN 1:0 eTmw
      * boiler begins tea
      * pump begins tea
   4  boiler   BPGN   BPGN 1:0 eTmw   BPGN 4:0 eTmw   BPGN 3:0 etmw   BPGN 2:0 eTmw
      * panel refuses milk: busy with tea
   5  pump     BPGN   BPGN 2:0 eTmw   BPGN 1:0 eTmw   BPGN 4:0 etmw   BPGN 3:0 eTmw
   6  grinder  BPGN   BPGN 3:0 eTmw   restarting      BPGN 1:0 etmw   BPGN 4:0 eTmw
      * pump is reset
      * pump stops tea: it's off the bus
   7  panel    BPGN+t BPGN 4:0 eTmw   restarting      BPGN 2:0 etmw   BPGN 1:0 eTmw
   8  boiler   BPGN   BPGN 1:0 eTmw   restarting      BPGN 3:0 etmw   BPGN 2:0 eTmw
   9  pump     none   B-GN 1:0 --m-   ---- 1:0 quiet  B-GN 3:0 --m-   B-GN 2:0 --m-
      * boiler stops tea: missing pump
      * panel stops tea: missing pump

Timed orders: 0 served, 1 stopped, 0 refused, 0 unfinished
```

- **Ordering.** The panel refuses an order if it's off the bus, if a board is missing, or, last, if
  it's busy. It's busy from when it starts a timed drink until it serves or stops it. For an order
  without `+`, a panel that's making nothing is still busy with any drink that it named in its last
  slot, since other boards may be making that. An order in the panel's own slot goes by that slot.
- **On the wire.** The panel names the drink in its next frames, one for each round, as in `BPGN+t`.
  That plays no part in whether a frame agrees. The other boards learn of it only by those frames.
- **Beginning.** Each other board that the drink needs, if it's sending and was making nothing,
  begins or refuses it on hearing such a frame. It goes by its own list after that frame.
- **Stopping.** A board, the panel too, stops in the slot in which it's reset or goes quiet, or a
  board that the drink needs leaves its list. Stopping comes before ending or serving.
- **Serving.** After the last round, the panel's next frame names no drink, and the boards that hear
  it end theirs. Three slots later, if it hasn't stopped, the panel serves the drink.

A board's drink is a capital letter while it's making it. Orders come at the end of a slot, so the
panel's capital first shows in the next row. A slot's notes go: faults, the vote, drinks from boiler
to panel, then orders as given. A run with a timed order closes by counting each of those once, by
what the panel did. Unfinished means that it's still making the drink.

## The stop button
Here someone stops a tea, and orders milk instead.

    tmp/main --slots 12 --order tea@2+5 --stop 5 --order milk@6+1

```
slot  owner    frame  boiler          pump            grinder         panel
   0  boiler   BPGN   BPGN 1:0 etmw   BPGN 4:0 etmw   BPGN 3:0 etmw   BPGN 2:0 etmw
   1  pump     BPGN   BPGN 2:0 etmw   BPGN 1:0 etmw   BPGN 4:0 etmw   BPGN 3:0 etmw
   2  grinder  BPGN   BPGN 3:0 etmw   BPGN 2:0 etmw   BPGN 1:0 etmw   BPGN 4:0 etmw
      * panel starts tea
   3  panel    BPGN+t BPGN 4:0 eTmw   BPGN 3:0 eTmw   BPGN 2:0 etmw   BPGN 1:0 eTmw
      * boiler begins tea
      * pump begins tea
   4  boiler   BPGN   BPGN 1:0 eTmw   BPGN 4:0 eTmw   BPGN 3:0 etmw   BPGN 2:0 eTmw
   5  pump     BPGN   BPGN 2:0 eTmw   BPGN 1:0 eTmw   BPGN 4:0 etmw   BPGN 3:0 etmw
      * panel stops tea: stop button
   6  grinder  BPGN   BPGN 3:0 eTmw   BPGN 2:0 eTmw   BPGN 1:0 etmw   BPGN 4:0 etmw
      * panel starts milk
   7  panel    BPGN   BPGN 4:0 etmw   BPGN 3:0 etmw   BPGN 2:0 etmw   BPGN 1:0 etMw
      * boiler ends tea
      * pump ends tea
      * panel delays milk: ending tea first
   8  boiler   BPGN   BPGN 1:0 etmw   BPGN 4:0 etmw   BPGN 3:0 etmw   BPGN 2:0 etMw
   9  pump     BPGN   BPGN 2:0 etmw   BPGN 1:0 etmw   BPGN 4:0 etmw   BPGN 3:0 etMw
  10  grinder  BPGN   BPGN 3:0 etmw   BPGN 2:0 etmw   BPGN 1:0 etmw   BPGN 4:0 etMw
  11  panel    BPGN+m BPGN 4:0 etMw   BPGN 3:0 etmw   BPGN 2:0 etmw   BPGN 1:0 etMw
      * boiler begins milk

Timed orders: 0 served, 1 stopped, 0 refused, 1 unfinished
```

- **Pressing.** The panel stops its timed drink in the slot of the press, even the one in which it
  would have served it. If a fault stops the drink in that slot anyway, the note gives that reason.
  A press while the panel is making nothing does nothing, and nor does a second one in a slot.
- **On the wire.** The panel's next frame names no drink, even if it's in the slot of the press. The
  other boards go on until that frame, and end the drink on hearing it.
- **Ordering again.** The panel takes a timed order at once. If the other boards are still waiting
  for the frame that ends the stopped drink, it sends that first, and names the new one a round
  later. The slot that holds the new drink back has a note that says so, as slot 7 does here.

## Limits
A board knows only what it hears, so it can't do better in these cases.
- **Boards that heard everything can be the ones that go quiet.** After the two misses of
  `--miss pump,grinder@4`, it's the panel and the boiler that do. With only two boards up, one miss
  can do it: `--reset boiler,grinder@0-19 --miss panel@5` silences the pump.
- **A drink that was made in full can count as stopped, so the cup may be full.** In
  `--order tea@2+1 --miss panel@9`, the boiler and pump end the tea in slot 7. The panel then misses
  the pump's frame, and stops the tea a slot before it would have served it.
- **A board can begin a drink while another that it needs has just gone down.** In
  `--reset pump@2 --order tea@2+3`, the boiler begins tea in slot 3. It stops in slot 5, when the
  pump's slot is empty.

## What's proved
A round is four slots, one for each board. A board *offers* the drinks whose letters the table shows
for it. It *stops* a timed drink when a fault or the button cuts it short, and *ends* one when the
panel's frame names none.

For any board, whatever it hears (src/board.stet, src/drinks.stet, src/job.stet):
- It sends only in its own slot.
- There it sends if agreeing frames outnumber disagreeing ones, counting its own, and otherwise it's
  silent. After a reset, it counts nothing until its own slot, and lets that slot pass.
- It counts a frame as agreeing just when the frame's list is its own list with the sender added. It
  counts each sender at most once a round.
- A listening board starts with no list. Before it judges the first frame that it hears, it copies
  from it the boards that are still to send before its own slot. It keeps each of those until that
  board's slot.
- A listening board changes sides in just one case: it has heard only a board that's alone, and then
  hears the first of a pair. It follows the pair, and recounts the lone frame as disagreeing.
- It offers a drink just when it's sending and every required board is on its list. A board that's
  alone on its list offers nothing.
- The panel accepts an order just when it offers that drink and is making nothing, and, if the order
  has no `+`, named no drink in its last slot.
- Another board begins a drink just when it hears the panel name it, is required for it, offers it,
  and was making nothing.
- A board stops its drink as soon as it no longer offers it. The panel also stops in the slot of a
  press, and gives the button as the reason only if it still offers the drink. Nothing else stops a
  drink.
- The panel names no drink in the slot of a press. A press while it's making nothing does nothing.

For each slot of the simulated bus (src/bus.stet):
- The slots come in order, no two boards send at once, and the frame on the wire is from the board
  whose slot it is.
- A board that's reset forgets everything and sends nothing. Every other board follows the rules
  above, and hears the slot's frame unless it's told to miss it.
- No board is ever making a drink while it's off the bus, or while its list lacks a required board.

For every run from a cold start, of any length and with any misses and resets (src/history.stet):
- A board that went quiet or was reset is up and silent for a whole round before it sends again.
  That round may begin with the slot in which it went quiet.
- When a board sends, it has counted every frame that reached it since its last slot, and no other.
- No board starts a drink unless it heard each other required board in that board's last slot. One
  of those may have been reset since, which only shows in its next slot.

For every such run, with any orders and presses as well (src/safety.stet, src/runs.stet):
- Once a required board stops a drink or fails to begin it, that board never takes it up again, and
  three slots later no board is making it. That includes a stop by the button. A new timed order is
  a new drink, even of the same kind, and doesn't keep any board on the old one for longer.
- The panel serves a drink only if it named it once for each round ordered, and every other required
  board made it for all those rounds without a break. It never serves one that a required board
  stopped or failed to begin.
- The panel never serves a drink if the stop button has been pressed since it started it.
- An order without `+` never starts while any board is making a drink.
- The panel reports a delay just when its slot leaves it making a drink that it hasn't named yet.
- Orders and presses change no list, count or vote. So the other proofs here hold with them too.

Once the faults stop, whatever state they left the bus in (src/recovery.stet):
- After two rounds, every board that's sending has the same list, which names just those boards.
  Until then, two boards may offer different drinks.
- After three rounds, all four are sending, with all four on their lists. They stay so until the
  next fault.

What the proofs leave out:
- They cover the simulated bus, whose only faults are missed frames and resets. They take each
  drink's required boards as given, and say nothing about reading options or printing the table.
- While faults go on, they don't promise that the lists agree, or that the right board goes quiet. A
  board that hears nothing at all keeps sending.
- The rules on making, stopping and serving are about timed drinks. An order without `+` is only
  checked at the panel, which may start it while a required board is restarting.

## What's only tested
- On a healthy bus, one board missing one frame silences that board and nobody else. That's tested
  for every board and slot.
- Boards that stay down, and one that stays deaf, don't keep the working boards off the bus for more
  than four rounds, if those outnumber the deaf. That's tested from every reachable state.
- A timed drink is served, and on time, if none of its boards is lost and nobody presses the button.
  The proofs only say when it mustn't be. That, when an order after a press waits a round, and when
  a board notes that it refuses or ends a drink, are tested by examples and by the model below.
- The default start, on a machine that's already running, is a state that a cold start reaches. So
  the proofs about runs cover it too.
- The command runs one slot for each row, with the faults that were asked for, puts each order and
  press to the panel, and prints what happened. A plain model (test/model.awk) works out every list,
  count, note and answer, for scheduled runs with an order in each slot, and for a million noisy
  slots with 400 orders. In the noisy run it reads the faults from the table.
- The model also works out the capitals, the notes on drinks and the closing count, for two noisy
  runs of 100,000 slots with 15,000 orders, most of them timed, each with and without 10,000
  presses. The same runs with no orders or presses have the same lists, counts, votes and random
  faults.
- The faults in a run's notes are enough to repeat it. That's tested on generated noisy runs.
- A run's time grows with its slots plus its options. That's timed on up to two million slots, with
  40,000 to 50,000 misses, resets, orders or presses, sorted and not (test/many_options.sh).
- Wrong options, and the rates and seeds of the random faults, are tested by examples.

Apart from the proofs, src/every_state.tests visits every state that misses and resets can reach
without a timed order, and checks the round of listening, the offered drinks and the recovery there.
