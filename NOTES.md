# Notes

## Open questions about the spec
None.

## Rules that must always hold
1. Every pour stops only when one jug is empty or the other is full, and all amounts are whole numbers.
2. An answer never cheats: it uses no tap where there's none, wastes nothing where that's forbidden, and ends with the target in a jug.
3. Nobody can beat the stated number of moves.
4. Nobody can solve a riddle that's called impossible, and its key lists exactly the amounts that can be reached.
5. No riddle merely scales up an earlier one of its calendar.
6. Every week of the year gets a riddle, whatever the seed. A few are impossible, and on the rest the obvious routine takes much longer than the answer.
7. The key draws the same pours and levels as the answer.
8. No two weeks of a calendar have the same answer, scaled or not.
9. No obvious routine, in either order, beats the count that an answer states, and the routine that it names takes just that many moves.

## Other rules
- A riddle is solved when any one jug holds exactly the target. A fill, a pour and an emptying each count as one move.
- With a tap, the jugs start empty. Without one, the largest starts full.
- Jugs hold 3 to 24 liters, and no two in a riddle are the same size. There are four if there's neither a tap nor a drain, and otherwise three.
- "Much longer" means at least twice as many moves. A solution has 5 to 11 moves.
- The obvious routine is the quickest loop of two jugs: keep pouring the first into the second, refill the first when it's empty, and clear the second when it's full. Every choice of jugs is tried.
- When the first jug is empty just as the second is full, a routine either always refills first or always refills last. The quickest routine of either order gives the stated count, the rating and the "twice as many" test. One that refills first is named only if it's quicker than all that refill last, and the answer and the key say which it is.
- Where the routine has no tap or no drain, or does better without, a spare jug stands in for it.
- A solvable riddle that no routine solves, in either order, isn't used.
- The number of moves is stated only in the answer and the key.
- Weeks are ISO 8601 weeks, so some years need 53 riddles.
- Each week takes the best riddle from six sets of jugs: the one that saves the most moves or, if it's impossible, the one whose jugs can measure the largest share, in whole percent, of the amounts from 1 liter to the largest jug's size.
- Weeks 1 to 4, 5 to 8 and so on each have all four conditions. A drain may be on offer and yet be no help.
- Each 13 weeks have one impossible riddle, which is never their first or last.
- Jugs that are in proportion with an earlier week's are skipped, even with another target or other conditions.
- Two solvable riddles have the same answer if they have the same target and number of moves, and their printed answers leave the same amounts of water after each move, or if one's target and amounts are the other's scaled by one fraction. Which jugs hold the amounts, their sizes, the conditions and the empty jugs don't matter. Impossible riddles aren't compared.
- Jugs whose best riddle has an earlier week's answer are skipped too. Where targets tie for best, one is drawn, and that one decides. Skipped jugs don't count among the six.
- The year is from 1 to 9999. `--out` makes its folder if it's missing, and replaces pictures of the same name.
