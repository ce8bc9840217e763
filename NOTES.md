# Notes

## Open questions
- **Should a deaf board silence itself?** The spec's summary says so, but its vote doesn't do it.
  Here a missed frame looks like an empty slot: the sender leaves the list, and neither count moves.
  So a board that hears nothing wins its vote 1 to 0 and keeps sending, with only itself on its
  list. It can't tell deafness from being the first one powered on. The alternative is that a board
  on its own goes quiet, and a cold start then needs another rule. As it is:
  - Two deaf boards keep silencing the two that hear (`--miss boiler,pump@0-19`).
  - A listener can follow a deaf board, and start a drink that needs it before its next slot
    (`--cold --miss boiler@0-19 --order espresso@7`).
- **May a board start a drink while it's in the minority?** Here it may until it goes quiet, since
  the spec only asks about its list. With `--miss panel@1 --order milk@3`, the panel starts milk
  when the boiler has already dropped it, and so the stop button. The alternative is to offer a
  drink only after a round with no change to the list, which would delay drinks after every fault.
- **May a drink start on a board that has just been reset?** Here it may, for up to three slots,
  since nobody can know until that board's slot is empty (`--reset pump@2 --order tea@4`). A drink
  takes no time here, so a real machine also needs a rule for stopping one when a board leaves.
- **Which boards does each drink need?** The spec names no drinks, so the menu is made up. Every
  drink needs the panel, which has the stop button, and at least one other board.
- **How does a board know whose slot it is?** The boards are taken to share a slot clock that
  survives a reset. Clock drift, and frames that arrive with wrong contents, aren't simulated.

## Rules that must always hold
1. A board sends only in its own slot, so no two boards ever talk at once.
2. A board sends only if agreeing frames outnumber disagreeing ones, counting its own. On a tie it
   goes quiet.
3. A board that went quiet or was reset listens for a whole round before it sends again.
4. A board never starts a drink that needs a board which is missing from its list.
5. No drink is started that counts on a board which was silent in its last slot.
6. On a healthy bus, one board missing one frame silences that board, and nobody else.
7. Once the faults stop, the boards that are sending have the same list within two rounds, and all
   four are back within three.
8. Boards that stay down, and one that stays deaf, don't keep the working boards off the bus. Within
   four rounds those are all sending and list just each other, as long as they outnumber the deaf.

## Other rules
- A frame agrees if its list is the receiver's list with the sender added. A sender whose frame
  disagrees leaves the receiver's list.
- The counts start again in the board's own slot. A listening board counts the frame that it would
  send as its own.
- A listening board takes the word of the first frame that it hears about the boards whose slots
  are still to come, and then checks each of those in its slot. But if that sender is alone and the
  other two boards are a pair, it follows the pair, and counts the lone frame as disagreeing.
- A listening board that hears nobody for a round starts the bus alone. That is how a cold start
  works.
- A quiet board refuses every drink, since nobody has confirmed its list.
- Starting a drink takes no time and changes nothing, so a board that fails later doesn't stop it.
- The table notes each fault that changes anything, so scheduling the noted faults repeats the run.
