# Notes

## Open questions about the spec
None.

## Rules that must always hold
1. Every pour stops only when one jug is empty or the other is full, and all amounts are whole numbers.
2. An answer never cheats: it uses no tap where there's none, wastes nothing where that's forbidden, and ends with the target in a jug.
3. Nobody can beat the stated number of moves, whether the week is chosen or kept.
4. Nobody can solve a riddle that's called impossible, and its key lists exactly the amounts that can be reached.
5. The key draws the same pours and levels as the answer.
6. No obvious routine, in either order, beats the count that an answer states, and the routine that it names takes just that many moves. "Never gets there" is said only when no routine does.
7. No two weeks of a calendar have the same jugs or the same answer, scaled or not, and no chosen week has those of any line of the book.
8. Every week of the year gets a riddle, whatever the seed, unless a book leaves no new one. A chosen riddle is either impossible, or takes the obvious routine at least twice as many moves as the answer.
9. Every riddle line of the book counts, or else the run is refused. A kept week gets exactly its riddle, even with `--easy-first`, so a year's list, given as the book, makes the same text and pictures with any seed.
10. `--easy-first` only rearranges. The year has the same riddles as without it, each once and with the same answer. Every week has the same conditions, and the same weeks are impossible.
11. The book is never changed. A run that's refused, or finds no new riddle, prints nothing on standard output and saves nothing.
12. No save, finished or failed, puts a week's riddle beside another riddle's key. Other files in the folder are left alone.

## Other rules

### Riddles
- A riddle is solved when any one jug holds exactly the target.
- With a tap, the jugs start empty. Without one, the largest starts full.
- The number of moves is stated only in the answer and the key.
- One move is written "1 move", and with two jugs "the other is empty".

### The obvious routine
- The quickest routine, whether it refills first or last, gives the rating and the "twice as many" test. The answer and the key both say which order it uses.
- A routine uses a spare jug even where there's a tap or a drain, if that's quicker.
- A solvable riddle that no routine solves isn't chosen. If it's kept, the routine's account is just "The obvious routine never gets there.", and its key has no rows of blocks.
- Where two jugs lack a tap or a drain, the account leaves out the missing steps and "If both are due…". With neither, it's just "pour the 5-liter jug into the 3-liter jug."

### Choosing
- A chosen riddle's jugs hold 3 to 24 liters, and no two in a riddle are the same size. There are four if there's neither a tap nor a drain, and otherwise three.
- A solvable riddle is rated by the moves that it saves over the routine. An impossible one is rated by the share, in whole percent, that its jugs can measure of the amounts from 1 liter to the largest jug's size.
- Where targets tie for a set of jugs' best, one is drawn, and the jugs are skipped if that one's answer is a repeat.
- In weeks 1 to 4, 5 to 8 and so on, a chosen week takes conditions that none of the other three has. A drain may be on offer and yet be no help.
- In each 13 weeks, one chosen week is impossible, and never their first or last. None is if a kept week there is impossible, or if the middle eleven are all kept. Week 53 belongs to no 13.
- A week's conditions, and whether it's impossible, are drawn before its jugs. If no jugs are left for those, there's "no new riddle", and other conditions aren't tried.

### Repeats
- Two riddles have the same jugs if their sizes are in proportion, even with another target or other conditions.
- Two solvable riddles have the same answer if they have the same target and number of moves, and their printed answers leave the same amounts of water after each move, or if one's target and amounts are the other's scaled by one fraction. Which jugs hold the amounts, their sizes, the conditions and the empty jugs don't matter. Impossible riddles have no answer to compare.
- A kept riddle may repeat another year's riddle or a rejected one.

### Reading a book
- A week is written just as in the pictures' names, with four digits and two. Words are in lower case, and numbers are plain digits. A comment can't follow a riddle on its line.
- Extra spaces and tabs are fine, even before a `#`, and so are a byte-order mark and an empty book.
- A refusal names the first line that's at fault, counting blank lines and comments. If that line lacks its ending, that's the reason given, whatever else is wrong with it.

### The command line and saving
- The year is from 1 to 9999. Weeks are ISO 8601 weeks, so some years need 53 riddles.
- `--week` fails if any week of the year has no new riddle. `--list` goes with `--week` and `--out`.
- An option counts as given twice even with the same value, or as both `-o` and `--out`. The message names the option.
- It's a wrong command line if `--out` would save a picture over the book.
- `--out` makes its folder if it's missing, and replaces pictures of the same name. They keep their permissions, and a folder or a link of that name fails the save.
- A save goes a week at a time, and stops at the first failure. That week may lose one or both of its pictures, and later weeks keep their old ones. The message names the file at fault.
