# Measure With Unmarked Jugs

`jugs` makes a pouring riddle for every week of a year. It chooses the jugs, the target and whether there's a tap or a drain, and favors riddles with a shortcut that the obvious routine misses. Four riddles a year are impossible.

    stet build -o tmp/jugs

    tmp/jugs 2027                       # print the year's riddles
    tmp/jugs 2027 --week 7 --answers    # one riddle, with its answer
    tmp/jugs 2027 --seed 5              # another calendar for the same year
    tmp/jugs 2027 --out out/calendar    # save the pictures too

The same year and seed always give the same calendar, in about a second. `--out` saves two SVG pictures for each week:

- `2027-W07-riddle.svg` poses the riddle.
- `2027-W07-key.svg` draws the water levels after each move, and compares the answer with the obvious routine. For an impossible riddle, it shows which amounts can be reached.

It exits with 2 for a wrong command line, and with 1 if it can't write its output.

## What's proved
- A pour stops only when one jug is empty or the other is full, and spills nothing. Water never appears without a tap, or disappears where waste is forbidden.
- Each riddle's solution keeps its conditions and leaves the target in a jug, and no shorter sequence of moves does.
- No sequence of moves, however long, solves an impossible riddle. Its list of the amounts that can be measured is exact, as is the fewest moves for each.
- No week's jugs are an earlier week's scaled up or down, in any order.
- The moves counted for the obvious routine are at least twice the solution's. The counting is only tested.

## What's only tested
- That the words and pictures say what was found. test/audit.py solves whole calendars again from their printed words, and checks each answer, each routine and each water level that's drawn.
- That every week of the year gets a riddle, and that no seed can run out of jugs.
- The mix of conditions and of impossible riddles, and how riddles are ranked.

## The code
| In src/ | What it has |
|-|-|
| jugs, search | The rules of pouring, and the search of every reachable set of levels |
| routine, riddle | The obvious routine, and what makes a riddle good |
| chooser, calendar | Which riddle each week gets |
| wording, printout | The words, and the printed text |
| card, key, shelf, svg | The two pictures, the jugs in them, and the sheet that they're drawn on |
