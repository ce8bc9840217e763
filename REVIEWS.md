# Reviews

## 2027-01-07, at 55425c2
No wrong answer or panic was found. There's one bug, a slowdown that takes a very large run to see.

### Bugs
1. **A long run with many orders or scheduled faults takes minutes, where seconds would do.**
   - Input: `tmp/main -n 10000000 $(seq -f '--order=tea@%.0f+2' 0 200 9999999) | tail -1`. That's
     50,000 orders, and a list like it is the only way to soak-test timed drinks.
   - Right answer: about as fast as the 5 s that the run takes with no orders, since the orders add
     only 3% to its lines. On a million slots, 50,000 presses add about 0.1 s.
   - What it did: it gave the right count after 160 s. With 500 orders it takes 7 s.
   - Repeating a run from its noted faults, as NOTES.md offers, is slow too. The run
     `-n 2000000 --miss-rate 0.008` takes 1.5 s, and 44 s from its 46,749 noted misses.

### For the owner to decide
The documents allow each of these, but they could hurt a user.
- **An order without `+` can start on boards that can't make it, and nothing stops it.** The owner
  accepted such orders because the rules then stop the drink, but they only stop a timed one.
  - `--order tea@2+5 --stop 8 --order milk@8` starts milk while the boiler is still making tea, up
    to slot 11. Without the press, it's refused as busy.
  - `--reset pump@2 --order tea@4` starts tea while the pump is restarting.
  - `--miss panel@1 --order milk@2` starts milk on a panel that the boiler drops in the next slot.
- **The water runs for up to three slots after the button.** In `--order tea@2+5 --stop 8`, the
  boiler and pump go on until slot 11. The ticket asks for that, but the cup may be overflowing.
- **A timed order right after the button waits a round, and no note says why.** In
  `-n 23 --order tea@2+5 --stop 8 --order milk@8+1`, the panel starts milk in slot 8, and the boiler
  begins it in slot 15. This is the open question in NOTES.md.
- **The board that goes quiet can be one that heard everything.** With `--miss boiler,pump@0-19`,
  the deaf pair keeps sending, and keeps silencing the grinder and panel. The owner has accepted
  that a deaf board sends. But one miss does it too, when just two boards are up:
  `--reset boiler,grinder@0-99 --miss panel@5` silences the pump from slot 9 until slot 13.

### What was tried
- The 16 given cases and README.md's three examples all match.
- About 70 odd or extreme command lines, a full disk, a closed output and a closed pipe. The exit
  codes are as README.md says. It doesn't cover `--help` to a full disk, which exits with 101.
- 20,000 random runs with misses, resets, cold starts, and crowded orders and presses, against a
  checker written for this review. Every served drink was whole and on time, and no stopped one was
  served. The answers, capitals, order of notes and closing counts were right. Orders and presses
  moved no list, vote or fault, and each run's noted faults repeated it exactly.
- 6,000 runs with one board missing frames and resetting at random, half of them with another down.
  No healthy board went quiet. In 40,000 more, one board missed the same slots over and over, after
  a few faults anywhere, and no healthy board stayed off the bus.
- 1,500 random runs without `--stop` print just what the build from before the button does.
