# Who Is on the Bus

An espresso machine's boiler, pump, grinder and panel boards share one wire and speak in fixed
slots. Each frame carries the sender's list of live boards. A board counts the frames that agree and
disagree with its own list, and unless the agreeing ones win, it goes quiet and listens for a round
before it rejoins. This command simulates missed frames and resets, and prints every board's list
and drinks, slot by slot.

## Running it

    stet build
    tmp/main --slots 11 --miss grinder@3 --order espresso@7 --order tea@7

```
Each board shows its list, agreeing:disagreeing frames and drinks after the slot.
Lists: B boiler, P pump, G grinder, N panel. Drinks: e espresso, t tea, m milk, w water.

slot  owner    frame  boiler          pump            grinder         panel
   0  boiler   BPGN   BPGN 1:0 etmw   BPGN 4:0 etmw   BPGN 3:0 etmw   BPGN 2:0 etmw
   1  pump     BPGN   BPGN 2:0 etmw   BPGN 1:0 etmw   BPGN 4:0 etmw   BPGN 3:0 etmw
   2  grinder  BPGN   BPGN 3:0 etmw   BPGN 2:0 etmw   BPGN 1:0 etmw   BPGN 4:0 etmw
   3  panel    BPGN   BPGN 4:0 etmw   BPGN 3:0 etmw   BPG- 1:0 ----   BPGN 1:0 etmw
      * grinder misses the frame
   4  boiler   BPGN   BPGN 1:0 etmw   BPGN 4:0 etmw   -PG- 1:1 ----   BPGN 2:0 etmw
   5  pump     BPGN   BPGN 2:0 etmw   BPGN 1:0 etmw   --G- 1:2 ----   BPGN 3:0 etmw
   6  grinder  none   BP-N 2:0 -tmw   BP-N 1:0 -tmw   ---- 1:0 quiet  BP-N 3:0 -tmw
      * grinder goes quiet: 1 agreeing, 2 disagreeing
   7  panel    BP-N   BP-N 3:0 -tmw   BP-N 2:0 -tmw   BP-N 2:0 quiet  BP-N 1:0 -tmw
      * panel refuses espresso: missing grinder
      * panel starts tea
   8  boiler   BP-N   BP-N 1:0 -tmw   BP-N 3:0 -tmw   BP-N 3:0 quiet  BP-N 2:0 -tmw
   9  pump     BP-N   BP-N 2:0 -tmw   BP-N 1:0 -tmw   BP-N 4:0 quiet  BP-N 3:0 -tmw
  10  grinder  BPGN   BPGN 3:0 etmw   BPGN 2:0 etmw   BPGN 1:0 etmw   BPGN 4:0 etmw
      * grinder joins: 4 agreeing, 0 disagreeing
```

| Option | What it does |
|-|-|
| `-n`, `--slots 40` | Runs this many slots, numbered from 0. The default is 20. |
| `--cold` | Starts with the machine just switched on, and not already running. |
| `--miss pump,panel@4` | These boards hear nothing in these slots. `all@4-7` names every board, and a range. |
| `--reset grinder@4-11` | These boards lose their memory, and are down through these slots. |
| `--order espresso@5` | Asks the panel for a drink at the end of the slot. |
| `--miss-rate 0.1` | Each board misses each frame with this chance. |
| `--reset-rate 0.02` | Each board is reset in each slot with this chance. |
| `--seed 7` | Chooses the random faults. The same seed gives the same run. The default is 1. |

`--miss`, `--reset` and `--order` can be repeated. The exit code is 2 for a wrong option, including
an event that starts after the last slot, and 1 if the table couldn't be written. A closed pipe ends
the command quietly, with 141.

Every drink needs the panel. Water also needs the pump, milk the boiler, and tea both. Espresso
needs all four boards.

The rules that one board follows are in src/board.stet and src/drinks.stet, and the simulated wire
is in src/bus.stet. NOTES.md has the open questions.

## What's proved
For any board, whatever it hears (src/board.stet, src/drinks.stet):
- It sends only in its own slot.
- It sends just when agreeing frames outnumber disagreeing ones, counting its own, except that it
  lets its first slot after a reset pass.
- It counts a frame as agreeing just when the lists match, with the sender added to its own, and
  counts each sender at most once a round. After a reset, it counts nothing until its own slot.
- While it's listening, it takes the boards whose slots are still to come from the first frame that
  it hears, and keeps each of them until that board's slot. It changes sides just when it has
  followed a lone sender and then hears from a larger group, whose other slots are still to come.
- It starts a drink just when it's sending and every required board is on its list. A board that's
  alone on its list starts nothing.

For each slot of the simulated bus (src/bus.stet):
- The slots come in order, no two frames meet, and the frame on the wire is the slot owner's.
- A board that's reset forgets everything and sends nothing. Every other board is run once, and
  hears the wire unless it misses the frame.

For every run from a cold start, of any length and with any misses and resets (src/history.stet):
- A board that went quiet or was reset is up and silent for a whole round before it sends again.
  That round may begin with the slot in which it went quiet.
- A board that sends has counted just the frames that reached it since its last slot.
- No board starts a drink unless it heard each other required board in that board's last slot. A
  board that has been reset since then still counts, until its next slot shows that it's gone.

Once the faults stop, whatever state they left the bus in (src/recovery.stet):
- After two rounds, every board that's sending has the same list, which names just those boards.
  Until then, two boards may offer different drinks.
- After three rounds, all four are sending, with all four on their lists. They stay so until the
  next fault.

The proofs stop at the simulated bus, whose only faults are missed frames and resets. They take the
menu's required boards as given, and say nothing about the command around the bus. While faults go
on, they don't promise that the lists agree, or that the right board goes quiet. A board that hears
nothing at all keeps sending.

## What's only tested
- On a healthy bus, one board missing one frame silences that board and nobody else. That's tested
  for every board and slot.
- Boards that stay down, and one that stays deaf, don't keep the working boards off the bus for more
  than four rounds, if those outnumber the deaf. That's tested from every reachable state.
- The default start, on a machine that's already running, is a state that a cold start reaches. So
  the proofs about runs cover it too.
- The command runs one slot for each row, with the faults that were asked for, puts each order to
  the panel, and prints what happened. A plain model (test/model.awk) works out every list, count,
  note and answer, for scheduled runs with an order in each slot, and for a million noisy slots with
  400 orders. In the noisy run it reads the faults from the table.
- The faults in a run's notes are enough to repeat it. That's tested on generated noisy runs.
- Wrong options, and the rates and seeds of the random faults, are tested by examples.

Apart from the proofs, src/every_state.tests visits every state that misses and resets can reach,
and checks the round of listening, the drinks and the recovery there.
