# Measure With Unmarked Jugs

`jugs` makes a pouring riddle for every week of a year. It chooses the jugs, the target and whether there's a tap or a drain, and favors riddles with a shortcut that the obvious routine misses. Four riddles a year are impossible, unless a book says otherwise.

    stet build -o tmp/jugs

    tmp/jugs 2027                       # print the year's riddles
    tmp/jugs 2027 --week 7 --answers    # one riddle, with its answer
    tmp/jugs 2027 --list                # just a line for each week
    tmp/jugs 2027 --seed 5              # another calendar for the same year
    tmp/jugs 2027 --easy-first          # the same riddles, getting harder
    tmp/jugs 2027 --out out/calendar    # save the pictures too

The same year and seed always give the same calendar, in about a second. No two of its weeks print the same answer. But without a book, it may repeat another year's riddles.

`--out` saves two SVG pictures for each week:

- `2027-W07-riddle.svg` poses the riddle.
- `2027-W07-key.svg` draws the water levels after each move, and compares the answer with the obvious routine. For an impossible riddle, it shows which amounts can be reached.

If a save fails, it says that the pictures are incomplete, and you should run it again. Until then, some weeks may have their old pictures, or lack one or both. But no riddle is left beside another's key.

It exits with 2 for a wrong command line, such as one with an option given twice, or a book that it can't read or refuses. It exits with 1 if it finds no new riddle for a week, or can't write its output. A closed pipe, as with `| head`, ends it quietly with 141.

## Starting the year gently
`--easy-first` makes the year as usual, and then lets solvable riddles with the same conditions trade weeks, so that those with the fewest moves come first. Riddles that tie stay in order. Every week has the conditions that it had, and impossible riddles stay where they are.

It goes with all the other options. A riddle takes the heading, the date and the picture names of the week that it lands in, and `--week` cuts one week from the new order.

**A week that a book keeps never moves,** however hard its riddle is. The other weeks trade around it. So for a gentle year in a book, give `--easy-first` when you first save its list. It changes nothing once the book keeps every week.

    tmp/jugs 2028 --book book.txt --easy-first --list >> book.txt

## Keeping a book
`--book FILE` reads lines like those of `--list`, and never changes the file.

    # Blank lines and comments are ignored.
    2027-W01 22 from 24 18 7 drain
    2027-W10 4 from 3 8 5 sealed
    rejected 17 from 24 14 11 drain

Each has a week or `rejected`, the target, `from`, the jugs, and `tap+drain`, `tap`, `drain` or `sealed`. Lines and jugs may come in any order, and a line may end in LF, CR LF or CR. A line for a week of the year being made keeps that riddle there. The other weeks are chosen, and repeat neither the jugs nor the answer of any line, scaled or not.

**To start a book,** save a year's list. With it, any seed makes that same year.

    tmp/jugs 2027 --list > book.txt

**To replace a week,** write `rejected` over its date, and run it again. Then add the new riddle to the book, so that it's kept too.

    sed -i.bak 's/^2027-W07/rejected/' book.txt
    tmp/jugs 2027 --book book.txt --week 7 --list >> book.txt
    tmp/jugs 2027 --book book.txt --out out/calendar

**To start the next year,** add its list to the same book. Take care to write `>>`, since with `>` the shell would empty the book first.

    tmp/jugs 2028 --book book.txt --list >> book.txt

**To put in a riddle of your own,** write its line in place of that week's. It may have two to four jugs of different sizes, from 2 to 24 liters, and any target from 1 to the largest size that no jug holds at the start. It may be easy, long or impossible.

A book is refused, with the line's number and the reason, if a line breaks that form or those limits, names a week that its year lacks, or gives an earlier line's week a different riddle. So is one that keeps the same jugs or answer, scaled or not, for two weeks of the year being made. And so is one whose last line isn't blank and has no line ending, since it may have been cut off, and `>>` would add to that line.

**A book should last about ten years.** Then some week has "no new riddle", and it's time to take out the oldest years or start a new book. Every line is solved on each run. A full book takes a few seconds, but a line of your own with four large jugs and a tap adds up to a fifth of a second.

## What's proved
**Pouring and answers,** whether a week is chosen or kept:
- A pour stops only when one jug is empty or the other is full, and spills nothing. Water never appears without a tap, or disappears where waste is forbidden.
- Each answer keeps its riddle's conditions and leaves the target in a jug. No shorter sequence of moves does.
- No sequence of moves, however long, solves an impossible riddle, though its target fits in a jug. Its list of the amounts that can be measured is exact, as is the fewest moves for each.
- The obvious routine that an answer names keeps the conditions, and measures the target in just the stated moves. No routine is quicker, with any choice of jugs, whether it always refills first or always last. In a tie, one that refills last is named.
- If no routine is named, none gets there. With just two jugs, a routine goes on until it needs a tap or a drain that isn't there.

**Repeats,** scaled or not:
- No two weeks of a calendar have the same jugs or the same answer.
- No chosen week has the jugs or the answer of any riddle in the book.

Only one shortest answer is compared for each riddle, so one week's answer may still solve another in as few moves. That a riddle in the book is compared by the answer that its own year printed is only tested.

**The book:**
- Every riddle that's read from a book is within the limits on jugs and targets, and none is dropped or overruled by a later line.
- A book is accepted only if its last line is blank or has its line ending.
- A kept week gets exactly the jugs, conditions and target that were read for it.

The reading itself is only tested: where each line ends, that just blank lines and comments are ignored, that a line's words are read rightly, and that a good book is accepted.

**Choosing:**
- A chosen riddle is impossible, or else takes 5 to 11 moves where the obvious routine takes at least twice as many.
- No other target would give its jugs and conditions a better riddle of the same kind, solvable or impossible, by the rating in NOTES.md.
- Given a list of sets of jugs, the chooser picks a riddle as good as any from the first six that it can use, and gives up only if it can use none. It can use new jugs whose best riddle has a new answer. If several riddles tie for a set's best and only some are new, it may skip that set.

That each week gets the chooser's pick from a shuffle of the right jugs is only tested.

**`--easy-first`:**
- A year has the same riddles as without it, each once and with the same answer. Every week has the same conditions, and the same weeks are impossible. The rules above hold in either order.
- Putting a year in order leaves impossible and kept riddles where they are. Among the others with the same conditions, the fewest moves come first, and ties stay in order. That the option turns this ordering on is only tested.

The proofs cover the riddles that are found, and not how they're put into words or drawn. They're about runs that finish, and don't rule out a crash or an endless loop.

## What's only tested
- That the words say what was found. test/audit.py solves six whole calendars again from their printed words, and test/kept.py two more with kept weeks. It checks each answer, each routine and each reason why a riddle is impossible, and that no answer is printed twice.
- That the pictures agree with the words. The audit reads those calendars' pictures by where each shape is on the page. It checks each jug's outline, water, color and labels, where each arrow starts and ends, the order and captions of the panels, the rows of blocks, the number line and the card's signs, and that a card says nothing about its answer.
- That every text in those pictures stays on the paper and in its panel, and clear of other text and drawings. It's measured in DejaVu Sans, which is wider than the Helvetica or Arial that the pictures ask for.
- That with no book every week of the year gets a riddle, and no seed can leave a week with fewer than six sets of jugs to choose from.
- That a book lasts about ten years, and that a year's list, given as the book, makes the same text and pictures with another seed. test/years.py tries both.
- That with `--easy-first` the printed riddles, the answers, the list and the pictures all show the new order. test/easy_first.py compares three years with and without it, one with kept weeks. And that a run fails in the same way with it.
- That with two jugs the routine solves every solvable riddle, in the fewest moves. All sizes that a book allows are tried.
- That no save leaves a riddle beside another's key. One week's save is tried with a failing disk, a kill or a power cut at each step, and with two runs at once. Runs take turns only on a disk that has locks. A power cut may still leave a new picture empty or cut short.
- Which lines are ignored or refused, and that a run that's refused or finds no new riddle prints and saves nothing.
- The sizes of the chosen jugs, and the mix of conditions and of impossible riddles, with and without kept weeks.
- That a calendar stays the same between runs and, for the list of 2027 and a few other pinned weeks, between versions.
- That a calendar has all the weeks of its year, each with the right date, and that `--week` cuts the right one, after any `--easy-first`.
- The command line, the exit codes and the saving of files.

## What's checked as it runs
The program stops if a jug is too big to draw, which can't happen with today's sizes.

## The code
| In src/ | What it has |
|-|-|
| jugs, search | The rules of pouring, and the search of every reachable set of levels |
| routine, riddle | The obvious routine, and what makes a riddle good |
| repeats | When two riddles have the same jugs or answer |
| week_name, line, book | A week's name, a line of a list or a book, and a whole book |
| chooser, order, calendar | Which riddle each week gets, and how `--easy-first` moves them |
| wording, printout | The words, and the printed text |
| card, key, shelf, svg | The two pictures, the jugs in them, and the sheet that they're drawn on |
