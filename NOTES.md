# Notes

## Rules that must always hold
1. A board sends only in its own slot, so no two boards ever talk at once.
2. A board sends only if agreeing frames outnumber disagreeing ones, counting its own. On a tie it
   goes quiet.
3. A board that went quiet or was reset listens for a whole round before it sends again.
4. On a healthy bus, one board missing one frame silences that board, and nobody else.
5. Once the faults stop, the boards that are sending have the same list within two rounds, and all
   four are back within three.
6. Boards that stay down, and one that stays deaf, don't keep the working boards off the bus. Within
   four rounds those are all sending and list just each other, as long as they outnumber the deaf.
7. No board starts or goes on making a drink while it's off the bus, or while its list lacks a board
   that the drink needs.
8. No drink is started that counts on a board which was silent in its last slot.
9. However faults go on, once a board that a drink needs stops it or fails to begin it, three slots
   later no board is making that drink, and none takes it up again. A new order is a new drink.
10. A drink is served only if every board that it needs worked on it for all its rounds, without a
    break, and the button didn't stop it.
11. An order without `+` never starts while any board is making a drink.
12. A timed drink never waits a round without a note that says why.
13. Drinks and the stop button change no list, count, vote or random fault.
14. A run's time grows with its slots plus its options, and not with the two multiplied.

## Other rules
- The boards share a slot clock that survives a reset. Clock drift, and frames that arrive with
  wrong contents, aren't simulated.
- A missed frame looks like an empty slot: the sender leaves the list, and neither count moves. So a
  deaf board wins its vote 1 to 0 and keeps sending, as a cold start needs. Two deaf boards keep
  silencing the two that hear (`--miss boiler,pump@0-19`).
- A sender whose frame disagrees leaves the receiver's list.
- A listening board counts the frame that it would send as its own.
- A listening board starts with no list. Before it judges the first frame that it hears, it copies
  from it the boards whose slots are still to come before its own. It keeps each of those until that
  board's slot, and checks it there.
- A listening board changes sides in just one case. It has counted one frame, which agreed, and then
  hears a frame that lists just the other two boards, a pair. The pair's other slot must be still to
  come, before the listener's own, and the first frame mustn't have listed that slot's board. The
  listener then follows the pair, and recounts the first frame as disagreeing.
- A listening board that hears nobody for a round starts the bus alone. That is how a cold start
  works.
- The panel goes by its own list. So it may take an order while it's outvoted, or while it lists a
  board that's deaf or newly reset. If the order is timed, rule 9 then stops the drink.
- A board does at most one thing about a drink in a slot. One that stops a drink doesn't also refuse
  the frame of that slot, but it does refuse a later frame that still names the drink.
- A board that's off the bus, or that misses the frame, fails to begin a drink without a note of
  its own.
- A new drink waits a round only while other boards may still be making one that the button stopped.
  That's when the panel's last frame named the stopped drink, and it has lost none of that drink's
  boards since. If it has lost one, its next slot stops that drink everywhere, as after any fault.
- A count of rounds has to fit in a signed 64-bit number, as a slot does. It may outlast the run.
