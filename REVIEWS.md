# Reviews

## 2027-01-07, at 55425c2
No wrong answer or panic was found. There's one bug, a slowdown that takes a very large run to see.

### Bugs
1. **A long run with many orders or scheduled faults takes minutes, where seconds would do.**
   - Input: `tmp/main -n 10000000 $(seq -f '--order=tea@%.0f+2' 0 200 9999999) | tail -1`. That's
     50,000 orders, and a list like it is the only way to soak-test timed drinks.
   - Right answer: about as fast as the 5 s that the run takes with no orders, since the orders add
     only 3% to its lines. On a million slots, 50,000 presses add about 0.1 s.
   - What it did: it gave the right count after 160 s. With 500 orders it takes 7 s.
   - Repeating a run from its noted faults, as NOTES.md offers, is slow too. The run
     `-n 2000000 --miss-rate 0.008` takes 1.5 s, and 44 s from its 46,749 noted misses.

### For the owner to decide
The documents allow each of these, but they could hurt a user.
- **An order without `+` can start on boards that can't make it, and nothing stops it.** The owner
  accepted such orders because the rules then stop the drink, but they only stop a timed one.
  - `--order tea@2+5 --stop 8 --order milk@8` starts milk while the boiler is still making tea, up
    to slot 11. Without the press, it's refused as busy.
  - `--reset pump@2 --order tea@4` starts tea while the pump is restarting.
  - `--miss panel@1 --order milk@2` starts milk on a panel that the boiler drops in the next slot.
- **The water runs for up to three slots after the button.** In `--order tea@2+5 --stop 8`, the
  boiler and pump go on until slot 11. The ticket asks for that, but the cup may be overflowing.
- **A timed order right after the button waits a round, and no note says why.** In
  `-n 23 --order tea@2+5 --stop 8 --order milk@8+1`, the panel starts milk in slot 8, and the boiler
  begins it in slot 15. This is the open question in NOTES.md.
- **The board that goes quiet can be one that heard everything.** With `--miss boiler,pump@0-19`,
  the deaf pair keeps sending, and keeps silencing the grinder and panel. The owner has accepted
  that a deaf board sends. But one miss does it too, when just two boards are up:
  `--reset boiler,grinder@0-99 --miss panel@5` silences the pump from slot 9 until slot 13.

### What was tried
- The 16 given cases and README.md's three examples all match.
- About 70 odd or extreme command lines, a full disk, a closed output and a closed pipe. The exit
  codes are as README.md says. It doesn't cover `--help` to a full disk, which exits with 101.
- 20,000 random runs with misses, resets, cold starts, and crowded orders and presses, against a
  checker written for this review. Every served drink was whole and on time, and no stopped one was
  served. The answers, capitals, order of notes and closing counts were right. Orders and presses
  moved no list, vote or fault, and each run's noted faults repeated it exactly.
- 6,000 runs with one board missing frames and resetting at random, half of them with another down.
  No healthy board went quiet. In 40,000 more, one board missed the same slots over and over, after
  a few faults anywhere, and no healthy board stayed off the bus.
- 1,500 random runs without `--stop` print just what the build from before the button does.

## 2027-01-07, second review, at 96e0c16
No new bug was found. The code hasn't changed since the review above, so its slowdown is still open.

### For the owner to decide
The documents allow each of these, but they could hurt a user.
- **Two misses on a healthy bus can silence both boards that heard everything.** Unlike the cases
  above, this needs no board to be deaf or down.
  - Whenever just two boards miss one frame, they stay and the other two go quiet. So in
    `--order milk@2+3 --miss pump,grinder@4`, the milk stops in slot 7, though neither of its boards
    had a fault.
  - `--miss pump@0 --miss panel@2` silences three boards, and no drink is offered in slots 4 to 7.
    The one that keeps sending is the panel, which missed a frame.
- **A drink that was made in full can be reported as stopped.** In `--order tea@2+1 --miss panel@9`,
  the boiler and pump end the tea in slot 7. Slot 9 says `panel stops tea: missing pump`, and the
  count is the same as for a half-made tea. Someone who orders again would fill a full cup.
- **A board can begin a timed drink while another that it needs is already down.** In
  `--reset pump@2 --order tea@2+3`, the boiler begins tea in slot 3 with no pump, and stops in
  slot 5. The owner accepted that the panel takes such an order, but the boiler also runs.

### What was tried
- Every state with timed drinks and the button, which the first review only sampled. A model written
  for this review, after reading the code, reaches 90,479 states with orders of 1 to 3 rounds. The
  built program was driven to each, and given every distinct mix of misses, resets and a press, then
  a random order and two calm rounds. In all 7.3 million cases, every row and note matched. No board
  began a drink late, or carried an old drink into a new order.
- In that model, no run of faults in one board stops a drink that doesn't need that board, if the
  bus was healthy when it was ordered.
- Every pair and triple of misses and resets in the first three rounds, with the first in round
  one: 69,510 runs, to see who goes quiet. They gave the first point above.
- The random faults. 814 seeds, with negative ones and both 64-bit extremes, all gave different
  runs. Each board's share of faults fits the rates, for six pairs of rates over 400,000 slots each.
- 1,000 random runs without a timed order print just what the build from before timed drinks does.
  Ten million noisy slots take 5.6 s against its 5.2 s, and memory doesn't grow with the run.
