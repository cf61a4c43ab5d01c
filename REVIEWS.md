# Reviews

## 2027-01-07, after `unswap`

**No bug found.** I read the program and its claims, and tried these on the built server:
- **`unswap`:** with the other hat elsewhere, out of the hat, twice, after a quit and a restart, as the hat's next wearer, between two players, and with both players typing at once.
- **Random play:** six players for 50 game days, quitting and coming back. No head had two hats, and no gazette named a player. Each accusation had one verdict four hours on, each disgrace was set for six or twelve hours, and the deadlines in promises, reminders and failures were the right ones.
- **Odd input:** lines of 512, 513 and 100,000 bytes, CRLF, bad UTF-8, escape codes, speech that looks like a bell line, odd names and page numbers, and a half-closed connection.
- **Strangers and repeats:** another player's key, signing in twice, and silence, which closed the connection after 5 minutes at the gate and 30 in town.
- **Saved data:** 25 kills in mid-command lost nothing that had been announced. A linked folder works, and a second server on the same folder is refused. A journal that's missing or cut short is either refused, or opened at its last whole change with a warning in the log.
- **The limits:** with 200 players typing at full pace for a minute, replies took 21 ms at most and nobody missed a notice. 10,000 names were let in, and no more.

### For the owner to decide
I saw each of these. None is a bug, but each could hurt a player.
1. **`unswap` doesn't work against a player who won't agree.** ann and bob swap, and her `unswap` gets "Under the toque is bob, and a player has to agree." So a player can still palm off a hat that's in debt or awaiting trial, which is the ticket's complaint, and the ticket says "no haggling". Allowing it would break rule 6. This is the first open question in NOTES.md.
2. **The chance to `unswap` doesn't go with the hat.** ann swaps for the wig and doffs it, and bob puts it on. His `unswap` is refused where hers would work. This is the second open question.
3. **One stranger can shut everyone else out.** 200 joins from one address filled the town, and a returning player with the right key was told that it was full. They also used up that address's joins for the day, which behind a proxy are everyone's. README.md warns of both. It doesn't say that names are never given back: 67 addresses took all 10,000 in two seconds, and after that nobody new can ever join.
4. **The first hour in an empty town can be very short.** The bell keeps its beat while nobody is playing, so a player who joined 18.5 seconds after the server started had an hour of 1.5 seconds, and not 20. That cuts short whatever has to be done "before the bell", such as README.md's first feather.

## 2027-01-08, a second look

**No bug found.** I read the rules, the telling and the server, and tried what the first review hadn't, on the built server:
- **Upgrades:** kingdoms saved by four earlier builds, back to the first finished one, opened with the same hats, promises, grudges, goals, diary and gazette, and played on. A banquet that was ordered under each old build earned its feather under this one.
- **Feathers:** 60 players in 20 kingdoms played at random for about 23 days, and a separate script worked out each one's feathers from their own screen. It agreed on all 355, and on their hours. It didn't judge passing on a promise, and nobody finished the banquet.
- **A disk that fails and recovers:** nothing unsaved was announced, time stood still, and a name whose join had failed was still free. Play went on without a restart.
- **Age and size:** over 2,280 game days with eight players, memory stayed under 10 MB and the journal under 4 MB. With 9,951 names, each in town for 45 days or more to fill its diary, the server used about 400 MB, the bell never stalled, and a restart after a kill took 1.6 seconds.
- **Connections:** a player who stopped reading while 150 others talked, the server's output piped back into it, a shutdown while busy, and signing in again in the middle of an overlong line. There the older connection stays open until its line ends, but can't act.
- **Odd input:** bad values of `--hour` and `--data`, and speech with emoji, Persian, Chinese, direction marks and Unicode line breaks.

### For the owner to decide
I saw each of these. None breaks a written rule, but each could hurt a player.
1. **An offer that names one player can be taken by another.** ann types `swap helmet`, reads that she "offered to swap hats with bob", and walks away. cat pinches the helmet from bob, makes two promises in it, follows ann and types `swap bonnet`. ann is now in the helmet with both debts, and her `unswap` is refused. The offer is for the hat, as README.md implies, but the screen doesn't say so, and there's no command to withdraw it.
2. **Extra words can turn a command into a different one.** As the King, `order a banquet for the judge` orders a verdict from the Judge, and rests the power for four hours. `slander the thief to the king` slanders the King. `quit stealing my hat`, typed without `say`, quits. Since `order a banquet` and `go to the bakery` work, players may well type these.
3. **A stranger can shut returning players out without joining.** Silent connections at the gate make way for a player, but those that have sent one blank line don't. With 1,024 file descriptors the server had 704 slots. Once such connections held them all, the right key got "The road to Brimstead is jammed", with one player in town. She could still play.
4. **A blessing doesn't stop a hat that's already tumbling.** After `conjure crown`, the Bishop's `bless crown` is accepted and spends the power. `hat crown` says "blessed, and so safe from wind", yet the crown blows on at the bell.
5. **Speech can be made to look like a bell line.** A long word isn't broken, and the blank Braille character, U+2800, counts as part of a word. 78 of them, followed by a bell line that has more of them for spaces, reached a listener as one row, with the forged words just where an 80-column terminal starts a new line.
