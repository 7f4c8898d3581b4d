# Notes

## Open questions about the spec
- **What is "the obvious routine"?** Taken as: pick two jugs, and keep pouring the first into the second, refilling the first when it's empty and clearing the second when it's full. Every choice of jugs is tried and the quickest counts, so a riddle isn't called surprising just because the routine was run the wrong way round.
- **Where is the number of moves stated?** In the answer and the key only. In the question it would give the impossible riddles away.
- **What is a week?** An ISO 8601 week, so some years need 53 riddles.

## Rules that must always hold
1. Every pour stops only when one jug is empty or the other is full, and all amounts are whole numbers.
2. An answer never cheats: it uses no tap where there's none, wastes nothing where that's forbidden, and ends with the target in a jug.
3. Nobody can beat the stated number of moves.
4. Nobody can solve a riddle that's called impossible, and its key lists exactly the amounts that can be reached.
5. No riddle merely scales up an earlier one.
6. Every week of the year gets a riddle. A few are impossible, and on the rest the obvious routine takes much longer than the answer.
7. The key draws the same pours and levels as the answer.
