# Notes

## Rules that must always hold
1. No hat is on two heads, no head is under two hats, and no hat is ever lost.
2. A promise stays with its hat until it's fulfilled or it expires, however often the hat changes hands.
3. Citizens and the Court treat me just as they'd treat anyone else in this hat.
4. The gazette tells what the hats did, and never who was underneath.
5. Nobody else can read my diary or my goals, learn of them from what they're shown, or play as me.
6. Another player gets my hat, or gives me theirs, only if I agree. My offer or request counts only until it ends, and only for the player whom I asked. The Thief's pinch and the Wizard's gust are the only exceptions.
7. What the server has told me happened is still so after a crash.
8. Every day and hour that I'm told is the true one, for a deadline or for a deed, on the screen, in the gazette and in my diary.
9. The banquet's feather, or the one for passing on a promise, comes only from the very promise that I ordered or made.
10. Each accusation gets exactly one verdict, at the hour that was given and on the hat that was accused, however often either hat changes hands.
11. A hat is in disgrace only by a guilty verdict, and its power never works until the time is served or it's pardoned.
12. A swap is taken back once at most, and never after the bell. That undoes nothing that either hat did in between.
13. The wind never moves a blessed hat while the blessing lasts, unless an older build blessed it as it tumbled.

## Other rules
**Hats and heads**
- Citizens wear the same hats that players do, and do the job of whichever hat they're under.
- A bareheaded citizen goes for a free hat as the hour ends, but never one that's still warm.
- Players can see who is underneath. Only the citizens and the gazette can't.
- There are ten hats however many play, which suits up to about eight players. Any others wait bareheaded for the wind.
- About every other bell, a gust takes a hat. It's bowled to the next place, and then tumbles on a place at each of three bells, landing on any bare head that it comes to. Chasing it takes three tries at most.

**Time**
- Time doesn't pass while nobody is playing, so the kingdom is as the last player left it.
- Only entering an empty town, or a restart, begins the hour again. A town isn't empty while it has a player whose connection was lost.
- A day runs from 8 am to 7 pm. Players act at any moment, and citizens act at the end of each hour. A citizen runs one errand at most then, so one who pinches a hat doesn't run its errand too.
- What citizens do as an hour ends belongs to that hour, and is shown before the next bell's line, with any feather that it earns a player. What comes with the bell is shown after it: appointments kept, promises broken, verdicts, the wind, the dawn's new duties and goals, reminders and the gazette.
- A deadline says "tomorrow" only if it falls on the day after the one that the reader is in. On screen, that's the day of the last bell line, or of signing in if there's been none. In the diary, it's the day of the heading above.

**Promises**
- At dawn each hat gets an appointment, and on two days in three an order that's due at 6 pm. Other orders and loans are due in eight hours, and a summons in three.
- Goods stay with the hat that made them, and can be delivered to an empty hat.
- An appointment is kept if the hat is being worn at its place when that bell rings, whether or not the other hat comes.
- A borrowed hat goes back to its own peg, and not to the lender. That's owed to the Constable, or for the helmet to the Judge.
- Only `doff` at the peg ends a loan at once. If the hat is left there by `wear`, `chase` or `quit`, the loan ends at the bell, if the hat is still lying there, and earns nobody a feather.
- A hat can't repeat a promise that's still open, or that it kept in this hour. If the dawn's order would be a repeat, the hat goes without.
- Citizens start on an order when four hours are left. A citizen with two appointments at one bell keeps the older.

**Grudges and powers**
- A broken promise or a hostile power earns a grudge, except that an order or a summons doesn't, and slander turns the listeners against its subject. A grudge fades in two days, or ends with a delivery, a pardon, a bun or a guilty verdict in a case that its holder brought. A delivery or a new offense touches only the grudge between those two hats.
- A power rests for four hours after use. A blessing lasts three hours, and mockery four, whether or not the hat is in disgrace too.
- A power that's refused isn't spent. That a hat is tumbling is the last reason given for refusing to bless it.
- A citizen ignores a whim to use their power while it's resting or their hat is in disgrace. If it's refused for another reason, they go where they meant to use it, and do nothing.

**Trials and disgrace**
- The accused hat may be anywhere. It can't be accused if it's in disgrace, is awaiting trial or attended one in this hour. A hat that was acquitted in its absence can be accused again at once.
- Nothing calls a trial off. The accused owes the Judge an ordinary appointment at the Court for then, or for the wig the King.
- A citizen who would set out to reproach a hat accuses it instead, if that's allowed and no hat is awaiting trial.
- Verdicts at one bell go in the order of the accused hats. A hat is guilty if its accuser then resents it, for any cause.
- If the Judge is the accuser and the hat misses its trial, the miss earns the grudge, the grudge convicts the hat even if it had made amends, and the verdict ends it. The same goes when the King accuses the wig.
- A pardon ends disgrace, even if nobody resents the hat.
- The accused's wearer is told how to make amends at the accusation, and `hat` repeats it.

**Swapping and borrowing**
- A citizen swaps for a hat that's at most one rank lower, or for any rank if their own owes two orders. They refuse a hat that theirs resents, or that has been put on or taken off since the last bell. If a hat is in disgrace, they give that reason before any other.
- A citizen lends a hat of rank 1 or 2 to anyone bareheaded. No hat can be borrowed if it's on loan already or came back in this hour.
- A player's offer to swap or request to borrow ends for good at the first of these, and a command that's refused outright leaves it standing:
  - The second bell rings, or they leave town.
  - They ask anyone for another swap or loan, whatever the answer.
  - What's on their head changes, or the wanted hat leaves the head of the player who was asked, however that happens.
- Nothing is shown when an offer ends. The other player's `swap` is then a fresh offer, and their `lend` is refused as if nobody had asked.

**Taking a swap back**
- The other hat's wearer needn't be the one that got it.
- A refusal gives the first reason that applies: there's no swap to take back, which is also what the bareheaded are told, the other hat is elsewhere, it's on nobody, or it's on a player who hasn't offered it for this one since the swap.
- A hat keeps its chance through a refusal, a change of wearer, a spell on nobody and a restart.
- A pinch, a loan or an `unswap` isn't a swap. None can be taken back, and none reopens an earlier swap. For warmth, diaries, goals and the gazette, an `unswap` counts as a swap does.
- If one of a swap's two hats is swapped again, the other's wearer can still take the earlier swap back, and that leaves the later one standing.

**Goals, the gazette and diaries**
- A player has three goals, and those that they achieve are replaced at the next dawn that they see.
- A step toward the banquet, passing on a promise or either of the Court's goals lasts as long as its own promise or trial, through a quit, a lost connection or a restart. If that ends while the player is out of town, the step is gone and earns nothing.
- Where a goal needs somebody else under a hat, a citizen counts, and an empty hat doesn't.
- Only the latest gazette is kept. It has up to seven stories, and ten more in brief. The first verdict since the last edition is always among the stories.
- What's done after the 7 pm bell goes in the next day's gazette, where its story is marked "(7 pm yesterday)".
- A diary keeps its latest 300 entries: what its owner did or had done to them, and the truth behind the stories in each gazette that they were in town for.
- A verdict goes once in the diary of each player who wore either hat at the accusation or at the verdict, even one who is out of town. If the gazette prints it, the truth behind that story is an entry of its own.

**Connections**
- A player who leaves drops their hat where they stand. After a lost connection or a restart, that happens at the next bell, unless they're back by then.
- A player whose client falls more than 4,000 of the town's notices behind is told that they missed some, and is shown the last bell line among those. Feathers and new goals don't count toward that.
- Signing in again closes the older connection. A lost key can't be recovered.
- Before sign-in, a wrong key or a line that isn't `join` or `resume` closes the connection. So does silence, after 5 minutes at the gate or 30 in town.
- A line can have 512 bytes. After a burst of 30, a player's commands are slowed to four a second, over all of their connections. Signing in counts as one.

**Kingdoms that an older build saved**
- Offers and requests end as the kingdom is opened, if they were saved while anyone in the wanted hat could take them up.
- A chance to take a swap back that was saved as a player's own goes to the hat that they got.
- A player who left town under a build that didn't keep steps loses their step toward the banquet.
