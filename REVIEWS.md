# Reviews

## 2027-01-07, after `unswap`

**No bug found.** I read the program and its claims, and tried these on the built server:
- **`unswap`:** with the other hat elsewhere, out of the hat, twice, after a quit and a restart, as the hat's next wearer, between two players, and with both players typing at once.
- **Random play:** six players for 50 game days, quitting and coming back. No head had two hats, and no gazette named a player. Each accusation had one verdict four hours on, each disgrace was set for six or twelve hours, and the deadlines in promises, reminders and failures were the right ones.
- **Odd input:** lines of 512, 513 and 100,000 bytes, CRLF, bad UTF-8, escape codes, speech that looks like a bell line, odd names and page numbers, and a half-closed connection.
- **Strangers and repeats:** another player's key, signing in twice, and silence, which closed the connection after 5 minutes at the gate and 30 in town.
- **Saved data:** 25 kills in mid-command lost nothing that had been announced. A linked folder works, and a second server on the same folder is refused. A journal that's missing or cut short is either refused, or opened at its last whole change with a warning in the log.
- **The limits:** with 200 players typing at full pace for a minute, replies took 21 ms at most and nobody missed a notice. 10,000 names were let in, and no more.

### For the owner to decide
I saw each of these. None is a bug, but each could hurt a player.
1. **`unswap` doesn't work against a player who won't agree.** ann and bob swap, and her `unswap` gets "Under the toque is bob, and a player has to agree." So a player can still palm off a hat that's in debt or awaiting trial, which is the ticket's complaint, and the ticket says "no haggling". Allowing it would break rule 6. This is the first open question in NOTES.md.
2. **The chance to `unswap` doesn't go with the hat.** ann swaps for the wig and doffs it, and bob puts it on. His `unswap` is refused where hers would work. This is the second open question.
3. **One stranger can shut everyone else out.** 200 joins from one address filled the town, and a returning player with the right key was told that it was full. They also used up that address's joins for the day, which behind a proxy are everyone's. README.md warns of both. It doesn't say that names are never given back: 67 addresses took all 10,000 in two seconds, and after that nobody new can ever join.
4. **The first hour in an empty town can be very short.** The bell keeps its beat while nobody is playing, so a player who joined 18.5 seconds after the server started had an hour of 1.5 seconds, and not 20. That cuts short whatever has to be done "before the bell", such as README.md's first feather.
