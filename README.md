# Measure With Unmarked Jugs

`jugs` makes a pouring riddle for every week of a year. It chooses the jugs, the target and whether there's a tap or a drain, and favors riddles with a shortcut that the obvious routine misses. Four riddles a year are impossible.

    stet build -o tmp/jugs

    tmp/jugs 2027                       # print the year's riddles
    tmp/jugs 2027 --week 7 --answers    # one riddle, with its answer
    tmp/jugs 2027 --seed 5              # another calendar for the same year
    tmp/jugs 2027 --out out/calendar    # save the pictures too

The same year and seed always give the same calendar, in about a second. No two of its weeks have the same answer. But it's made from only that year and seed, so it may repeat another year's riddles.

`--out` saves two SVG pictures for each week:

- `2027-W07-riddle.svg` poses the riddle.
- `2027-W07-key.svg` draws the water levels after each move, and compares the answer with the obvious routine. For an impossible riddle, it shows which amounts can be reached.

It exits with 2 for a wrong command line, and with 1 if it can't write its output. A closed pipe, as with `| head`, ends it quietly with 141.

## What's proved
- A pour stops only when one jug is empty or the other is full, and spills nothing. Water never appears without a tap, or disappears where waste is forbidden.
- Each riddle's solution keeps its conditions and leaves the target in a jug, and no shorter sequence of moves does. It has 5 to 11 moves.
- No sequence of moves, however long, solves an impossible riddle. Its target does fit in a jug. Its list of the amounts that can be measured is exact, as is the fewest moves for each.
- The obvious routine that an answer names keeps the conditions, and measures the target in just the stated moves. That's at least twice the solution's, and no routine is quicker, with any choice of jugs, whether it always refills first or always last. One that refills first is named only if it's quicker than all that refill last.
- No week's jugs are an earlier week's scaled up or down, in any order.
- No two weeks of a calendar have the same answer, scaled or not, as NOTES.md defines it.
- No other target would give a week's jugs and conditions a better riddle of the same kind, solvable or impossible, by the rating in NOTES.md.
- Given sets of jugs in some order, the chooser's riddle is as good as any from the first six that are new, and whose best riddle has a new answer. For jugs whose best targets or shortest solutions tie, with some new and some not, the proof allows either skipping or counting them, and which happens is only tested. That each week gives it a shuffle of the right sets is only tested too.

The proofs stop at the riddle that's found, before it's put into words or drawn. They're about runs that finish, and don't rule out a crash or an endless loop.

## What's only tested
- That the words say what was found. test/audit.py solves six whole calendars again from their printed words, and checks each answer, each routine and each reason why a riddle is impossible, and that no answer is printed twice.
- That the pictures agree with the words. The audit reads those calendars' pictures by where each shape is on the page. It checks each jug's outline, water, color and labels, where each arrow starts and ends, the order and captions of the panels, the rows of blocks, the number line and the card's signs, and that a card says nothing about its answer.
- That every text in those pictures stays on the paper and in its panel, and clear of other text and drawings. It's measured in DejaVu Sans, which is wider than the Helvetica or Arial that the pictures ask for.
- That every week of the year gets a riddle, and that no seed can leave a week with fewer than six sets of jugs to choose from.
- The sizes of the jugs, and the mix of conditions and of impossible riddles.
- That a calendar stays the same between runs and, for a few pinned weeks of 2027, between versions.
- The command line, the exit codes and the saving of files.

## What's checked as it runs
The program stops if a week has no new jugs left, or if a jug is too big to draw. Neither can happen with today's sizes, going by the tests.

## The code
| In src/ | What it has |
|-|-|
| jugs, search | The rules of pouring, and the search of every reachable set of levels |
| routine, riddle | The obvious routine, and what makes a riddle good |
| repeats | When two riddles have the same answer |
| chooser, calendar | Which riddle each week gets |
| wording, printout | The words, and the printed text |
| card, key, shelf, svg | The two pictures, the jugs in them, and the sheet that they're drawn on |
