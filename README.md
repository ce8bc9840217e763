# Who Is on the Bus

An espresso machine's boiler, pump, grinder and panel boards share one wire and speak in fixed
slots. Each frame carries the sender's list of live boards. A board counts the frames that agree and
disagree with its own list, and unless the agreeing ones win, it goes quiet and listens for a round
before it rejoins. This command simulates missed frames and resets, and prints every board's list
and drinks, slot by slot.

## Running it

    stet build
    tmp/main --slots 11 --miss grinder@3 --order espresso@7 --order tea@7

```
Each board shows its list, agreeing:disagreeing frames and drinks after the slot.
Lists: B boiler, P pump, G grinder, N panel. Drinks: e espresso, t tea, m milk, w water.

slot  owner    frame  boiler          pump            grinder         panel
   0  boiler   BPGN   BPGN 1:0 etmw   BPGN 4:0 etmw   BPGN 3:0 etmw   BPGN 2:0 etmw
   1  pump     BPGN   BPGN 2:0 etmw   BPGN 1:0 etmw   BPGN 4:0 etmw   BPGN 3:0 etmw
   2  grinder  BPGN   BPGN 3:0 etmw   BPGN 2:0 etmw   BPGN 1:0 etmw   BPGN 4:0 etmw
   3  panel    BPGN   BPGN 4:0 etmw   BPGN 3:0 etmw   BPG- 1:0 ----   BPGN 1:0 etmw
      * grinder misses the frame
   4  boiler   BPGN   BPGN 1:0 etmw   BPGN 4:0 etmw   -PG- 1:1 ----   BPGN 2:0 etmw
   5  pump     BPGN   BPGN 2:0 etmw   BPGN 1:0 etmw   --G- 1:2 ----   BPGN 3:0 etmw
   6  grinder  none   BP-N 2:0 -tmw   BP-N 1:0 -tmw   ---- 1:0 quiet  BP-N 3:0 -tmw
      * grinder goes quiet: 1 agreeing, 2 disagreeing
   7  panel    BP-N   BP-N 3:0 -tmw   BP-N 2:0 -tmw   BP-N 2:0 quiet  BP-N 1:0 -tmw
      * panel refuses espresso: missing grinder
      * panel starts tea
   8  boiler   BP-N   BP-N 1:0 -tmw   BP-N 3:0 -tmw   BP-N 3:0 quiet  BP-N 2:0 -tmw
   9  pump     BP-N   BP-N 2:0 -tmw   BP-N 1:0 -tmw   BP-N 4:0 quiet  BP-N 3:0 -tmw
  10  grinder  BPGN   BPGN 3:0 etmw   BPGN 2:0 etmw   BPGN 1:0 etmw   BPGN 4:0 etmw
      * grinder joins: 4 agreeing, 0 disagreeing
```

| Option | What it does |
|-|-|
| `-n`, `--slots 40` | Runs this many slots, numbered from 0. The default is 20. |
| `--cold` | Starts with the machine just switched on, and not already running. |
| `--miss pump,panel@4` | These boards hear nothing in these slots. `all@4-7` names every board, and a range. |
| `--reset grinder@4-11` | These boards lose their memory, and are down through these slots. |
| `--order espresso@5` | Asks the panel for a drink at the end of the slot. |
| `--miss-rate 0.1` | Each board misses each frame with this chance. |
| `--reset-rate 0.02` | Each board is reset in each slot with this chance. |
| `--seed 7` | Chooses the random faults. The same seed gives the same run. The default is 1. |

`--miss`, `--reset` and `--order` can be repeated. The exit code is 2 for a wrong option, including
an event that starts after the last slot, and 1 if the output couldn't be written.

Every drink needs the panel. Water also needs the pump, milk the boiler, and tea both. Espresso
needs all four boards.

The rules that one board follows are in src/board.stet and src/drinks.stet, and the simulated wire
is in src/bus.stet. NOTES.md has the open questions.

## What's proved
For any board, whatever it hears:
- It sends only in its own slot, so no two frames meet on the simulated wire.
- It sends just when agreeing frames outnumber disagreeing ones, counting its own, except that it
  lets its first slot after a reset pass. Once it's quiet, it can't send until its next slot.
- It counts a frame as agreeing just when the lists match, with the sender added to its own, and
  counts each sender at most once a round.
- It starts a drink just when it's sending and every required board is on its list. A board that's
  alone on its list starts nothing.
- If it's run once for each slot, in order, it never starts a drink that needs a board which it
  didn't hear in that board's last slot.

## What's only tested
These tests visit every state that any run of missed frames and resets can reach:
- Once the faults stop, the boards that are sending have the same list within two rounds, and all
  four are back within three. Until then, two boards may offer different drinks.
- No drink counts on a board that sent nothing in its last slot.

On a healthy bus, one board missing one frame silences that board and nobody else, which is tested
for every board and slot. The options, the random faults and the printed table are tested by
examples, and a script checks the table of a million noisy slots against the rules.
