# Who Is on the Bus

An espresso machine's boiler, pump, grinder and panel boards have to agree on which of them are
working, so that no drink counts on a board that has failed. This command is for the firmware
engineers who write those boards. It simulates the rules that each board follows, so you can choose
some faults and orders, and see what every board believes and does at each step.

## How the boards agree
The boards share one wire, the *bus*, and take turns on it. Each turn is a *slot*. A *round* is four
slots: the boiler's, the pump's, the grinder's and the panel's. In its own slot a board sends a
*frame*, which carries its *list* of the boards that it believes are working.

A frame *agrees* if its list is the receiver's own list with the sender added. Each board counts the
frames that have agreed and disagreed since its own slot, and that count is its *vote*. It sends in
its next slot only if the agreeing frames, counting its own, outnumber the others. Otherwise it goes
*quiet*, and listens for a round before it may rejoin. A board that isn't sending is *off the bus*.

There are two kinds of fault. A board can *miss* a frame that the others hear, and a *deaf* board is
one that misses every frame but can still send. Or a board can be *reset*, and forget all that it
knew. It then waits for its own slot, lets that pass, and listens as a quiet board does.

A board *offers* a drink if it's sending, and its list has every board that the drink needs. Every
drink needs the panel. Water also needs the pump, milk the boiler, and tea both. Espresso needs all
four boards.

## Running it
Here the grinder misses one frame, and someone orders an espresso and a tea while it's off the bus.

    stet build
    tmp/main --slots 11 --miss grinder@3 --order espresso@7 --order tea@7

```
Each board shows its list, agreeing:disagreeing frames and drinks after the slot.
Lists: B boiler, P pump, G grinder, N panel. Drinks: e espresso, t tea, m milk, w water.

slot  owner    frame  boiler          pump            grinder         panel
   0  boiler   BPGN   BPGN 1:0 etmw   BPGN 4:0 etmw   BPGN 3:0 etmw   BPGN 2:0 etmw
   1  pump     BPGN   BPGN 2:0 etmw   BPGN 1:0 etmw   BPGN 4:0 etmw   BPGN 3:0 etmw
   2  grinder  BPGN   BPGN 3:0 etmw   BPGN 2:0 etmw   BPGN 1:0 etmw   BPGN 4:0 etmw
   3  panel    BPGN   BPGN 4:0 etmw   BPGN 3:0 etmw   BPG- 1:0 ----   BPGN 1:0 etmw
      * grinder misses the frame
   4  boiler   BPGN   BPGN 1:0 etmw   BPGN 4:0 etmw   -PG- 1:1 ----   BPGN 2:0 etmw
   5  pump     BPGN   BPGN 2:0 etmw   BPGN 1:0 etmw   --G- 1:2 ----   BPGN 3:0 etmw
   6  grinder  none   BP-N 2:0 -tmw   BP-N 1:0 -tmw   ---- 1:0 quiet  BP-N 3:0 -tmw
      * grinder goes quiet: 1 agreeing, 2 disagreeing
   7  panel    BP-N   BP-N 3:0 -tmw   BP-N 2:0 -tmw   BP-N 2:0 quiet  BP-N 1:0 -tmw
      * panel refuses espresso: missing grinder
      * panel starts tea
   8  boiler   BP-N   BP-N 1:0 -tmw   BP-N 3:0 -tmw   BP-N 3:0 quiet  BP-N 2:0 -tmw
   9  pump     BP-N   BP-N 2:0 -tmw   BP-N 1:0 -tmw   BP-N 4:0 quiet  BP-N 3:0 -tmw
  10  grinder  BPGN   BPGN 3:0 etmw   BPGN 2:0 etmw   BPGN 1:0 etmw   BPGN 4:0 etmw
      * grinder joins: 4 agreeing, 0 disagreeing
```

Each row shows the boards after one slot. Take the row for slot 6:
- The slot's owner is the grinder, and its frame is `none`, since it sent nothing. The note below
  the row says why: it lost its vote. It had dropped the panel from its list when it missed the
  panel's frame in slot 3, so the next two frames disagreed with it.
- The boiler shows `BP-N 2:0 -tmw`. Its list, `BP-N`, has lost the grinder, whose slot was empty.
  Since its own slot it has counted 2 agreeing frames, its own and the pump's, and 0 disagreeing
  ones. It offers tea, milk and water, and the dash says that it doesn't offer espresso. The pump
  and the panel are read in the same way.
- The grinder shows `---- 1:0 quiet`. It has emptied its list, started its count again, and begun to
  listen. A board that had been reset would show `restarting` until it began to listen.

So the panel refuses the espresso in slot 7, and the grinder is back in slot 10.

| Option | What it does |
|-|-|
| `-n`, `--slots 40` | Runs this many slots, numbered from 0. The default is 20. |
| `--cold` | Starts with the machine just switched on, and not already running. |
| `--miss pump,panel@4` | These boards hear nothing in these slots. `all@4-7` names every board, and a range. |
| `--reset grinder@4-11` | These boards lose their memory, and are down through these slots. |
| `--order espresso@5` | Asks the panel for a drink at the end of the slot. The drink takes no time. |
| `--order tea@5+3` | Asks for a timed drink, which takes this many rounds: a whole number from 1. |
| `--stop 8` | Presses the panel's stop button at the start of the slot. |
| `--miss-rate 0.1` | Each board misses each frame with this chance. |
| `--reset-rate 0.02` | Each board is reset in each slot with this chance. |
| `--seed 7` | Chooses the random faults. The same seed gives the same run. The default is 1. |

`--miss`, `--reset`, `--order` and `--stop` can be repeated. The exit code is 2 for a wrong option,
including an event that starts after the last slot, and 1 if the table couldn't be written. A closed
pipe ends the command quietly, with 141.

## Timed orders
An order with `+` asks for a drink that takes some rounds, and that stops if it loses a board. Here
the pump dies in the first round of a tea, and the boiler stops three slots later.

    tmp/main --slots 10 --order tea@2+3 --order milk@4 --reset pump@6

```
Each board shows its list, agreeing:disagreeing frames and drinks after the slot.
Lists: B boiler, P pump, G grinder, N panel. Drinks: e espresso, t tea, m milk, w water.

slot  owner    frame  boiler          pump            grinder         panel
   0  boiler   BPGN   BPGN 1:0 etmw   BPGN 4:0 etmw   BPGN 3:0 etmw   BPGN 2:0 etmw
   1  pump     BPGN   BPGN 2:0 etmw   BPGN 1:0 etmw   BPGN 4:0 etmw   BPGN 3:0 etmw
   2  grinder  BPGN   BPGN 3:0 etmw   BPGN 2:0 etmw   BPGN 1:0 etmw   BPGN 4:0 etmw
      * panel starts tea
   3  panel    BPGN+t BPGN 4:0 eTmw   BPGN 3:0 eTmw   BPGN 2:0 etmw   BPGN 1:0 eTmw
      * boiler begins tea
      * pump begins tea
   4  boiler   BPGN   BPGN 1:0 eTmw   BPGN 4:0 eTmw   BPGN 3:0 etmw   BPGN 2:0 eTmw
      * panel refuses milk: busy with tea
   5  pump     BPGN   BPGN 2:0 eTmw   BPGN 1:0 eTmw   BPGN 4:0 etmw   BPGN 3:0 eTmw
   6  grinder  BPGN   BPGN 3:0 eTmw   restarting      BPGN 1:0 etmw   BPGN 4:0 eTmw
      * pump is reset
      * pump stops tea: it's off the bus
   7  panel    BPGN+t BPGN 4:0 eTmw   restarting      BPGN 2:0 etmw   BPGN 1:0 eTmw
   8  boiler   BPGN   BPGN 1:0 eTmw   restarting      BPGN 3:0 etmw   BPGN 2:0 eTmw
   9  pump     none   B-GN 1:0 --m-   ---- 1:0 quiet  B-GN 3:0 --m-   B-GN 2:0 --m-
      * boiler stops tea: missing pump
      * panel stops tea: missing pump

Timed orders: 0 served, 1 stopped, 0 refused, 0 unfinished
```

- **Ordering.** The panel refuses an order if it's off the bus, if a board is missing, or, last, if
  it's busy. It's busy from when it starts a timed drink until it serves or stops it. For an order
  without `+`, a panel that's making nothing is still busy with any drink that it named in its last
  slot, since other boards may be making that. An order in the panel's own slot goes by that slot.
- **On the wire.** The panel names the drink in its next frames, one for each round, as in `BPGN+t`.
  That plays no part in whether a frame agrees. The other boards learn of it only by those frames.
- **Beginning.** Each other board that the drink needs, if it's sending and was making nothing,
  begins or refuses it on hearing such a frame. It goes by its own list after that frame.
- **Stopping.** A board, the panel too, stops in the slot in which it's reset or goes quiet, or a
  board that the drink needs leaves its list. Stopping comes before ending or serving.
- **Serving.** After the last round, the panel's next frame names no drink, and the boards that hear
  it end theirs. Three slots later, if it hasn't stopped, the panel serves the drink.

A board's drink is a capital letter while it's making it. Orders come at the end of a slot, so the
panel's capital first shows in the next row. A slot's notes first give each fault that changed
anything, then the vote, then the drinks from boiler to panel, and last the orders as given.

A run with a timed order closes by counting each of those once, by what the panel did. Unfinished
means that it's still making the drink. An order without `+` isn't counted, and since it takes no
time and changes nothing, a later fault doesn't stop it.

## The stop button
Here someone stops a tea, and orders milk instead.

    tmp/main --slots 12 --order tea@2+5 --stop 5 --order milk@6+1

```
Each board shows its list, agreeing:disagreeing frames and drinks after the slot.
Lists: B boiler, P pump, G grinder, N panel. Drinks: e espresso, t tea, m milk, w water.

slot  owner    frame  boiler          pump            grinder         panel
   0  boiler   BPGN   BPGN 1:0 etmw   BPGN 4:0 etmw   BPGN 3:0 etmw   BPGN 2:0 etmw
   1  pump     BPGN   BPGN 2:0 etmw   BPGN 1:0 etmw   BPGN 4:0 etmw   BPGN 3:0 etmw
   2  grinder  BPGN   BPGN 3:0 etmw   BPGN 2:0 etmw   BPGN 1:0 etmw   BPGN 4:0 etmw
      * panel starts tea
   3  panel    BPGN+t BPGN 4:0 eTmw   BPGN 3:0 eTmw   BPGN 2:0 etmw   BPGN 1:0 eTmw
      * boiler begins tea
      * pump begins tea
   4  boiler   BPGN   BPGN 1:0 eTmw   BPGN 4:0 eTmw   BPGN 3:0 etmw   BPGN 2:0 eTmw
   5  pump     BPGN   BPGN 2:0 eTmw   BPGN 1:0 eTmw   BPGN 4:0 etmw   BPGN 3:0 etmw
      * panel stops tea: stop button
   6  grinder  BPGN   BPGN 3:0 eTmw   BPGN 2:0 eTmw   BPGN 1:0 etmw   BPGN 4:0 etmw
      * panel starts milk
   7  panel    BPGN   BPGN 4:0 etmw   BPGN 3:0 etmw   BPGN 2:0 etmw   BPGN 1:0 etMw
      * boiler ends tea
      * pump ends tea
      * panel delays milk: ending tea first
   8  boiler   BPGN   BPGN 1:0 etmw   BPGN 4:0 etmw   BPGN 3:0 etmw   BPGN 2:0 etMw
   9  pump     BPGN   BPGN 2:0 etmw   BPGN 1:0 etmw   BPGN 4:0 etmw   BPGN 3:0 etMw
  10  grinder  BPGN   BPGN 3:0 etmw   BPGN 2:0 etmw   BPGN 1:0 etmw   BPGN 4:0 etMw
  11  panel    BPGN+m BPGN 4:0 etMw   BPGN 3:0 etmw   BPGN 2:0 etmw   BPGN 1:0 etMw
      * boiler begins milk

Timed orders: 0 served, 1 stopped, 0 refused, 1 unfinished
```

- **Pressing.** The panel stops its timed drink in the slot of the press, even the one in which it
  would have served it. If a fault stops the drink in that slot anyway, the note gives that reason.
  A press while the panel is making nothing does nothing, and nor does a second one in a slot.
- **On the wire.** The panel's next frame names no drink, even if it's in the slot of the press. The
  other boards go on until that frame, and end the drink on hearing it.
- **Ordering again.** The panel takes a timed order at once. If the other boards are still waiting
  for the frame that ends the stopped drink, it sends that first, and names the new one a round
  later. The slot that holds the new drink back has a note that says so, as slot 7 does here.

## Limits
A board knows only what it hears, so it can't do better in these cases.
- **Boards that heard everything can be the ones that go quiet.** After the two misses of
  `--miss pump,grinder@4`, it's the panel and the boiler that do. With only two boards up, one miss
  can do it: `--reset boiler,grinder@0-19 --miss panel@5` silences the pump.
- **A drink that was made in full can count as stopped, so the cup may be full.** In
  `--order tea@2+1 --miss panel@9`, the boiler and pump end the tea in slot 7. The panel then misses
  the pump's frame, and stops the tea a slot before it would have served it.
- **A board can begin a drink while another that it needs has just gone down.** In
  `--reset pump@2 --order tea@2+3`, the boiler begins tea in slot 3. It stops in slot 5, when the
  pump's slot is empty.

## What's proved
These are the main promises. They're proved for every run of the simulated bus from a cold start,
however long it is, and whatever its faults, orders and presses are.

1. **No two boards ever talk at once.** A board sends only in its own slot, and only if it wins its
   vote. One that went quiet or was reset is up and silent for a whole round before it sends again,
   counting the slot that it let pass.
2. **The bus recovers once the faults stop.** After two rounds, the boards that are sending have the
   same list, which names just them. After three, all four are back, and stay until the next fault.
3. **No drink counts on a missing board.** A board starts or makes a drink only while it offers it.
   It offers one only if it heard each other board that the drink needs in that board's last slot.
4. **A timed drink that fails on one board stops on all of them.** Once a board that it needs stops
   it or fails to begin it, that board never takes it up again, and three slots later no board is
   making it. That includes a stop by the button. A new order is a new drink, and keeps no board on
   the old one for longer.
5. **A drink that's served is whole.** Every board that it needs worked on it for all the rounds
   that were ordered, without a break, and nobody pressed the button after it started.
6. **An order without `+` never starts while any board is making a drink.**
7. **Orders and presses never disturb the bus.** They change no list, count or vote.

The proofs also say when a board must act, so one that did nothing wouldn't pass. They give exactly
when a board sends, how it counts each frame and changes its list, and when it offers, begins or
stops a drink. They give exactly when the panel takes an order or reports a delay, too.

The proofs leave some things out:
- They take the boards that each drink needs as given, and say nothing about reading options or
  printing the table.
- Until two rounds after the last fault, they don't promise that the lists agree, or that the right
  board goes quiet. A deaf board keeps sending.
- A reset only shows in that board's next slot. Until then the panel may start a drink that needs
  it, and if the order has no `+`, nothing stops that drink.

## What's only tested
- On a healthy bus, one board missing one frame silences that board and nobody else. That's tested
  for every board and slot.
- Boards that stay down, and one that stays deaf, don't keep the working boards off the bus for more
  than four rounds, if those outnumber the deaf. That's tested from every state that faults reach.
- A timed drink is served, and on time, if none of its boards is lost and nobody presses the button.
  The proofs only say when it mustn't be. That, when an order after a press waits a round, and when
  a board notes that it refuses or ends a drink, are tested by examples and by the model below.
- The default start, on a machine that's already running, is a state that a cold start reaches. So
  the proofs cover it too.
- The command applies the faults, orders and presses that you ask for, and prints what happened. A
  plain model (test/model.awk) works out every row, note and closing count, for runs of up to a
  million slots or 15,000 orders. Where the faults are random, it reads them from the table.
- Orders and presses move no random fault, and scheduling the faults in a run's notes repeats that
  run. Both are tested on runs with random faults.
- A run's time grows with its slots plus its options. That's timed on up to two million slots, with
  40,000 to 50,000 misses, resets, orders or presses.
- Wrong options, and the rates and seeds of the random faults, are tested by examples.

## Finding your way in the code
- The rules that one board follows are in src/board.stet, src/drinks.stet and src/job.stet, and the
  simulated wire is in src/bus.stet. Their claims are beside the code. NOTES.md has the rules that
  must always hold, and the finer ones that this page leaves out.
- The proofs about whole runs are in src/proofs/. Their results are in history.stet, recovery.stet,
  safety.stet and runs.stet, and the other files there support those. `stet prove` checks them all.
- The tests of the whole command are in src/command/, with a file for each subject. The scripts in
  test/ try the built program on long runs. `stet test --scripts` runs every test and script.
