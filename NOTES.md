# Notes

## Open questions
SPEC.md is a short brief, so these were decided without the owner.
- **Do citizens wear the same hats that players do?** Taken as yes. A citizen does the job of whichever hat they're under, so the kingdom is lively even with one player.
- **Can players see who is underneath?** Taken as yes. Only the citizens and the gazette can't.
- **Does time pass while nobody is playing?** Taken as no, so the kingdom is as the last player left it.

## Rules that must always hold
1. No hat is on two heads, no head is under two hats, and no hat is ever lost.
2. A promise stays with its hat until it's fulfilled or it expires, however often the hat changes hands.
3. Citizens treat me just as they'd treat anyone else in this hat.
4. The gazette tells what the hats did, and never who was underneath.
5. Nobody else can read my diary or my goals, or play as me.
6. Another player can't swap or borrow my hat unless I agree. The Thief's pinch and the Wizard's gust are the only ways to take it.
7. What the server has told me happened is still so after a crash.
