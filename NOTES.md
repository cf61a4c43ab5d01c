# Notes

## Open questions
None.

## Rules that must always hold
1. No hat is on two heads, no head is under two hats, and no hat is ever lost.
2. A promise stays with its hat until it's fulfilled or it expires, however often the hat changes hands.
3. Citizens treat me just as they'd treat anyone else in this hat, in `unswap` too.
4. The gazette tells what the hats did, and never who was underneath.
5. Nobody else can read my diary or my goals, learn of them from what they're shown, or play as me.
6. Another player can't swap or borrow my hat unless I agree. The Thief's pinch and the Wizard's gust are their only ways to take it.
7. What the server has told me happened is still so after a crash.
8. Every deadline that I'm told is the day and hour at which the promise really falls due.
9. The screen, the gazette and my diary give the same day and hour for the same deed.
10. The banquet's feather, or the one for passing on a promise, comes only from the very promise that I ordered or made.
11. Nobody gets my hat, or gives me theirs, on an offer that has ended. Only the player whom I asked can take up my offer or request.
12. Each accusation gets exactly one verdict, at the hour that was given and on the hat that was accused, however often either hat changes hands.
13. A hat is in disgrace only by a guilty verdict, and its power never works until the time is served or it's pardoned.
14. The Court treats any two wearers of a hat alike.
15. A swap is taken back once at most, and never after the bell.
16. Taking a swap back undoes nothing that either hat did in between.
17. The wind never moves a blessed hat while the blessing lasts, unless an older build blessed it as it tumbled.

## Other rules
**Hats and heads**
- Citizens wear the same hats that players do, and do the job of whichever hat they're under.
- A bareheaded citizen goes for a free hat as the hour ends, but never one that's still warm.
- Players can see who is underneath. Only the citizens and the gazette can't.
- There are ten hats however many play, which suits up to about eight players. Any others wait bareheaded for the wind.

**Time**
- Time doesn't pass while nobody is playing, so the kingdom is as the last player left it.
- When a player enters a town that has no players in it, the next bell rings one whole hour later. No other coming or going delays a bell, and a player whose connection was lost is still in town until it rings. The part of an hour that has gone by isn't saved, so a restart begins the hour again.
- A day runs from 8 am to 7 pm. Players act at any moment, and citizens act at the end of each hour. A citizen runs one errand at most then, so one who pinches a hat doesn't run its errand too. One who is left bareheaded may still go for a hat.
- What citizens do as an hour ends belongs to that hour, and is shown before the next bell's line, with any feather that it earns a player. What comes with the bell is shown after it: appointments kept, promises broken, verdicts, the wind, the dawn's new duties and goals, reminders and the gazette.
- A deadline says "tomorrow" only if it falls on the day after the one that the reader is in. On screen, that's the day of the last bell line, or of signing in if there's been none. In the diary, it's the day of the heading above.
- About every other bell, a gust takes a hat. It's bowled to the next place, and then tumbles on a place at each of three bells, landing on any bare head that it comes to. Chasing it takes three tries at most.

**Promises**
- At dawn each hat gets an appointment, and on two days in three an order that's due at 6 pm. Other orders and loans are due in eight hours, and a summons in three.
- Goods are made at the hat's workplace, stay with the hat, and can be delivered to an empty hat.
- An appointment is kept if the hat is being worn at its place when that bell rings, whether or not the other hat comes.
- A borrowed hat goes back to its own peg, and not to the lender. That's owed to the Constable, or for the helmet to the Judge.
- Only `doff` at the peg ends a loan at once. If the hat is left there by `wear`, `chase` or `quit`, the loan ends at the bell, if the hat is still lying there, and earns nobody a feather.
- A hat can't repeat a promise that's still open, or that it kept in this hour. If the dawn's order would be a repeat, the hat goes without.
- Citizens start on an order when four hours are left.

**Grudges and powers**
- A broken promise or a hostile power earns a grudge, except that an order or a summons doesn't, and slander turns the listeners against its subject. A grudge fades in two days, or ends with a delivery, a pardon, a bun or a guilty verdict in a case that its holder brought. A delivery or a new offense touches only the grudge between those two hats.
- A power rests for four hours after use. A blessing lasts three hours, and mockery four.
- Blessing a tumbling hat is refused, if nothing else refuses it first, and doesn't spend the power. A citizen in the mitre who has a whim to bless one walks over to it, and does nothing.

**Trials and disgrace**
- A hat that's worn at the Court can accuse one that it resents, wherever that is. It can't if either is in disgrace, or if the accused is awaiting trial or attended one in this hour. A hat that was acquitted in its absence can be accused again at once.
- The trial is in four hours, and nothing calls it off. The accused owes the Judge an ordinary appointment at the Court for then, or for the wig the King. A citizen with two appointments at one bell keeps the older.
- A citizen who would set out to reproach a hat accuses it instead, if that's allowed and no hat is awaiting trial.
- Verdicts at one bell go in the order of the accused hats. A hat is guilty if its accuser then resents it, for any cause, and that grudge ends. It's in disgrace for six hours if it kept the appointment, and twelve if not.
- If the Judge is the accuser and the hat misses its trial, the miss earns the grudge, the grudge convicts the hat even if it had made amends, and the verdict ends it. The same goes when the King accuses the wig.
- A hat in disgrace is of rank 1, and can't use its power or accuse. A citizen in it ignores a whim, as when the power is resting. Disgrace and mockery each run their own time.
- A pardon ends disgrace, even if nobody resents the hat. A citizen in the wig picks whom to pardon by grudges alone.
- The accused's wearer is told how to make amends at the accusation, and `hat` repeats it.

**Swapping and borrowing**
- A citizen swaps for a hat that's at most one rank lower, or for any rank if their own owes two orders. They refuse a hat that theirs resents, or that has been put on or taken off since the last bell. They refuse a hat in disgrace too, and give that reason before any other. A citizen in the hood may still pinch one.
- A citizen lends a hat of rank 1 or 2 to anyone bareheaded, unless it's on loan already or came back in this hour.
- A player's offer to swap or request to borrow lapses at the second bell, and a new one replaces it. It also ends when they leave town, or ask a citizen for a swap or a loan, whatever the citizen says. A command that's refused outright leaves it standing.
- An offer to swap ends as soon as the offered hat leaves the player's head, however that happens, and a request to borrow as soon as they have any hat on.
- Either kind also ends as soon as the wanted hat leaves the head of the player who was asked, however that happens, and stays ended if they get it back. Those in a kingdom that was saved before this rule end as it's opened.
- Nothing is shown when an offer ends. The other player's `swap` is then a fresh offer, and their `lend` is refused as if nobody had asked.

**Taking a swap back**
- `unswap` takes back the last swap of the hat that the player is in, whoever made it, if the bell hasn't rung since. The other hat has to be on somebody here, who needn't be the one that got it. Warmth, rank, grudges and disgrace don't count.
- A refusal gives the first reason that applies: there's no swap to take back, which is also what the bareheaded are told, the other hat is elsewhere, it's on nobody, or it's on a player who hasn't offered it for this one. Having agreed to the swap isn't agreeing to undo it.
- A hat keeps its chance through a refusal, a change of wearer, a spell on nobody and a restart. In a kingdom that was saved while the chance was a player's own, it goes to the hat that they got.
- A pinch, a loan or an `unswap` isn't a swap. None can be taken back, and none reopens an earlier swap. For warmth, diaries, goals and the gazette, an `unswap` counts as a swap does.
- A swap is the last swap of both hats, and once it's taken back neither has it. If one of them is swapped again first, the other's wearer can still take the earlier swap back, and that leaves the later one standing.

**Goals, the gazette and diaries**
- A player has three goals, and those that they achieve are replaced at the next dawn that they see.
- A step toward the banquet, or toward passing on a promise, lasts as long as its promise is open, through a quit, a lost connection or a restart. If the promise ends while the player is out of town, the step is gone and earns nothing. One who left town under a build that didn't keep steps loses the banquet's.
- A step toward either of the Court's goals belongs to one trial, and lasts in the same way until its verdict. A citizen under the hat counts as somebody else, and an empty hat doesn't.
- Only the latest gazette is kept. It has up to seven stories, and ten more in brief. The first verdict since the last edition is always among the stories.
- What's done after the 7 pm bell goes in the next day's gazette, where its story is marked "(7 pm yesterday)". "In brief" gives no times, and so doesn't mark it.
- A diary keeps its latest 300 entries: what its owner did or had done to them, and the truth behind the stories in each gazette that they were in town for.
- A verdict goes once in the diary of each player who wore either hat at the accusation or at the verdict, even one who is out of town. If the gazette prints it, the truth behind that story is an entry of its own.

**Connections**
- A player who leaves drops their hat where they stand. After a lost connection or a restart, that happens at the next bell, unless they're back by then.
- A player whose client falls more than 4,000 of the town's notices behind is told that they missed some, and is shown the last bell line among those. Feathers and new goals don't count toward that.
- Signing in again closes the older connection. A lost key can't be recovered.
- Before sign-in, a wrong key or a line that isn't `join` or `resume` closes the connection. So does silence, after 5 minutes at the gate or 30 in town.
- The limits are 200 players in town, 10,000 names, 200 tries at joining per address per day, and 512 bytes in a line. After a burst of 30, a player's commands are slowed to four a second, over all of their connections. Signing in counts as one.
