# Notes

## Open questions about the spec
None.

## Rules that must always hold
1. Every pour stops only when one jug is empty or the other is full, and all amounts are whole numbers.
2. An answer never cheats: it uses no tap where there's none, wastes nothing where that's forbidden, and ends with the target in a jug.
3. Nobody can beat the stated number of moves, whether the week is chosen or kept.
4. Nobody can solve a riddle that's called impossible, and its key lists exactly the amounts that can be reached.
5. No riddle merely scales up an earlier one of its calendar.
6. Every week of the year gets a riddle, whatever the seed, unless a book leaves no new one. A chosen riddle is either impossible, or takes the obvious routine much longer than the answer.
7. The key draws the same pours and levels as the answer.
8. No two weeks of a calendar have the same answer, scaled or not.
9. No obvious routine, in either order, beats the count that an answer states, and the routine that it names takes just that many moves. "Never gets there" is said only when no routine does.
10. No chosen week repeats the jugs or the answer of any other week or any line of the book, scaled or not.
11. A kept week gets exactly its riddle, even with `--easy-first`. So a year's list, given as the book, makes the same text and pictures with any seed.
12. The book is never changed. A run that's refused, or finds no new riddle, prints nothing on standard output and saves nothing.
13. `--easy-first` only rearranges. The year has the same riddles as without it, each once, and each with the same answer.
14. With `--easy-first`, every week has the same conditions as without it, and the same weeks are impossible.
15. Every riddle line of a book that's named counts, or else the run is refused.
16. No save, finished or failed, puts a week's riddle beside another riddle's key. Other files in the folder are left alone.

## Other rules
- A riddle is solved when any one jug holds exactly the target. A fill, a pour and an emptying each count as one move.
- With a tap, the jugs start empty. Without one, the largest starts full.
- A chosen riddle's jugs hold 3 to 24 liters, and no two in a riddle are the same size. There are four if there's neither a tap nor a drain, and otherwise three.
- "Much longer" means at least twice as many moves. A chosen riddle's solution has 5 to 11 moves.
- The obvious routine is the quickest loop of two jugs: keep pouring the first into the second, refill the first when it's empty, and clear the second when it's full. Every choice of jugs is tried.
- When the first jug is empty just as the second is full, a routine either always refills first or always refills last. The quickest routine of either order gives the stated count, the rating and the "twice as many" test. One that refills first is named only if it's quicker than all that refill last, and the answer and the key say which it is.
- Where the routine has no tap or no drain, or does better without, a spare jug stands in for it.
- A solvable riddle that no routine solves, in either order, isn't chosen. If it's kept, the routine's account is just "The obvious routine never gets there.", and its key has no rows of blocks.
- Two jugs have no spare, so their routine goes on until it needs a tap or a drain that isn't there, and counts if it has measured the target by then. Its account leaves out the missing steps and "If both are due…". With neither a tap nor a drain, it's just "pour the 5-liter jug into the 3-liter jug."
- The number of moves is stated only in the answer and the key.
- Weeks are ISO 8601 weeks, so some years need 53 riddles.
- Each chosen week takes the best riddle from six sets of jugs, or from as many as are left: the one that saves the most moves or, if it's impossible, the one whose jugs can measure the largest share, in whole percent, of the amounts from 1 liter to the largest jug's size.
- In weeks 1 to 4, 5 to 8 and so on, a chosen week takes conditions that none of the other three has. A drain may be on offer and yet be no help.
- In each 13 weeks, one chosen week is impossible, and never their first or last. None is if a kept week there is impossible, or if the middle eleven are all kept. Week 53 belongs to no 13.
- A week's conditions, and whether it's impossible, are drawn before its jugs. If no jugs are left for those, there's "no new riddle", and other conditions aren't tried.
- Every line of the book counts as an earlier week, whether it's rejected, of another year, or kept for later in this one.
- Jugs that are in proportion with an earlier week's are skipped, even with another target or other conditions.
- Two solvable riddles have the same answer if they have the same target and number of moves, and their printed answers leave the same amounts of water after each move, or if one's target and amounts are the other's scaled by one fraction. Which jugs hold the amounts, their sizes, the conditions and the empty jugs don't matter. Impossible riddles aren't compared.
- Jugs whose best riddle has an earlier week's answer are skipped too. Where targets tie for best, one is drawn, and that one decides. Skipped jugs don't count among the six.
- The year is from 1 to 9999. `--out` makes its folder if it's missing, and replaces pictures of the same name. They keep their permissions, and a folder or a link of that name fails the save.
- A save goes a week at a time, and stops at the first failure. That week may lose one or both of its pictures, and later weeks keep their old ones. The message names the file at fault, says "the pictures are incomplete", and to run it again.
- Runs that save to one folder take turns, unless its disk has no locks.
- A kept riddle's answer may have any length, and needn't beat the routine. It may repeat another year's riddle or a rejected one. One move is written "1 move", and with two jugs "the other is empty".
- A book's week is written just as in the pictures' names, with four digits and two. Words are in lower case, and numbers are plain digits. Extra spaces and tabs, even before a `#`, and a byte-order mark are fine. A comment can't follow a riddle on its line.
- A book's line ends in LF, CR LF or CR alone, in any mix. Each is one ending, in a refusal's line number too.
- A book's last line needs its line ending, even if it's a comment, unless it's blank. Without one, that's the reason given for the line, whatever else is wrong with it. An empty book is fine.
- A refusal names the first line that's at fault, counting blank lines and comments. Two lines that give one week different riddles are refused in any year, and not only the one being made.
- `--easy-first` makes the year as usual, and then the solvable riddles of chosen weeks trade weeks with those that have the same conditions. The fewest moves come first, and ties keep their order. Impossible riddles stay where they are. A run that fails does so just as without the option, and names the same week.
- `--week` cuts one week from the whole year, after any `--easy-first`, so it fails if any week has no new riddle. `--list` goes with `--week` and `--out`.
- It's a wrong command line if `--out` would save a picture over the book, or if any option is given twice, even with the same value or as both `-o` and `--out`. The message names the option.
