# Measure With Unmarked Jugs

`jugs` is a command for the editor of a puzzle calendar. It makes a pouring riddle for every week of a year, with its shortest answer and a picture of each. It chooses the jugs, the target amount, and the conditions, which say whether there's a tap and a drain.

It looks for riddles that have a shortcut. The *obvious routine* is what most solvers try first: keep pouring one jug into another, refill the first whenever it's empty, and empty the second whenever it's full. A spare jug can stand in for the tap or the drain. The chosen riddles take 5 to 11 moves, where that routine takes at least twice as many. The exceptions are four riddles a year that are impossible.

## Making a calendar
Build the program, and ask it for one week with its answer.

    stet build -o tmp/jugs
    tmp/jugs 2027 --week 15 --answers

It prints this:

    A move is one pour, which stops only when one jug is empty or the other is
    full. Where it's allowed, filling a jug to the brim or emptying it
    completely is one move too.

    Week 15 of 2027, from Monday, April 12
    You have unmarked jugs that hold 21, 11 and 9 liters. The 21-liter jug is
    full, and the others are empty. There's no tap, but you may empty a jug down
    a drain. Get exactly 20 liters into one jug in as few moves as you can, or
    show that it can't be done.

    It takes 5 moves, and no fewer will do. The obvious routine takes 17 moves
    at best: keep pouring the 9-liter jug into the 11-liter jug, refill the
    first from the 21-liter jug whenever it's empty, and pour the second into
    the 21-liter jug whenever it's full. If both are due at once, the refill
    comes last.

                                 21 L  11 L  9 L
        Start                      21     0    0
    1.  Pour the 21 into the 11    10    11    0
    2.  Pour the 21 into the 9      1    11    9
    3.  Empty the 21                0    11    9
    4.  Pour the 11 into the 21    11     0    9
    5.  Pour the 9 into the 21     20     0    0

This command prints the whole year's riddles, and saves their pictures.

    tmp/jugs 2027 --out out/calendar

The same year and seed always give the same calendar, in about a second. No two of its weeks have the same jugs or the same answer, even at another scale. It may repeat another year's riddles, though, and "Keeping a book" below says how to avoid that.

| Option | What it does |
|-|-|
| `--answers` | It prints each riddle's answer too. |
| `--list` | It prints just a line for each week, and can't go with `--answers`. |
| `--week N` | It prints and saves only that week of the year. |
| `--seed N` | It makes another calendar for the same year. |
| `--easy-first` | It puts the same riddles in order, so that they get harder. |
| `--out FOLDER` | It saves the pictures in that folder. |
| `--book FILE` | It reads a file of riddles to keep or to avoid. |

**Two weeks may have the same pours with another largest jug.** Answers are compared by their amounts of water, and another jug can change those. In 2042, week 3 asks for 21 liters from jugs of 23, 16 and 11, and week 40 from jugs of 24, 16 and 11, and both take the same seven moves. If you find such a pair too alike, reject one, as "To replace a week" shows.

### The pictures
`--out` saves two SVG pictures for each week:

- `2027-W07-riddle.svg` poses the riddle.
- `2027-W07-key.svg` draws the water levels after each move, and compares the answer with the obvious routine. For an impossible riddle, it shows which amounts can be reached.

If a save fails, the program says that the pictures are incomplete, and you should run it again. Until then, some weeks may have their old pictures, or lack one or both. But no riddle is left beside another's key.

## Keeping a book
A *book* is a text file in which you list the riddles that you've used, want to keep or have rejected. `--book FILE` reads it, and never changes it. Its lines are like those that `--list` prints.

    # Blank lines and comments are ignored.
    2027-W01 22 from 24 18 7 drain
    2027-W10 4 from 3 8 5 sealed
    rejected 17 from 24 14 11 drain

Each line has a week or `rejected`, the target, `from`, the jugs, and the conditions. Those are `tap+drain`, `tap`, `drain`, or `sealed` for neither. Lines and jugs may come in any order, and lines may end in any mix of LF, CR LF and CR.

A line for a week of the year being made *keeps* that riddle there. The program *chooses* the other weeks, and they repeat neither the jugs nor the answer of any line, scaled or not.

**To start a book,** save a year's list. With it, any seed makes that same year.

    tmp/jugs 2027 --list > book.txt

**To replace a week,** write `rejected` over its date, and run the program again. Add the new riddle to the book, so that it's kept too.

    sed -i.bak 's/^2027-W07/rejected/' book.txt
    tmp/jugs 2027 --book book.txt --week 7 --list >> book.txt
    tmp/jugs 2027 --book book.txt --out out/calendar

**To replace several weeks,** add them all to the book from one run. Keeping one riddle changes the weeks that aren't kept yet, so if you add them one at a time, you may keep a riddle that you never saw.

    sed -i.bak -E 's/^2027-W(12|20)/rejected/' book.txt
    tmp/jugs 2027 --book book.txt --answers    # Look over weeks 12 and 20.
    tmp/jugs 2027 --book book.txt --list | grep -E '^2027-W(12|20)' >> book.txt

**To start the next year,** add its list to the same book. Take care to write `>>`, since with `>` the shell would empty the book first.

    tmp/jugs 2028 --book book.txt --list >> book.txt

**To put in a riddle of your own,** write its line in place of that week's. It may have two to four jugs of different sizes, from 2 to 24 liters, and any target from 1 to the largest size that no jug holds at the start. It may be easy, long or impossible.

A book is refused, with the line's number and the reason, in these cases:
- A line breaks that form or those limits, or names a week that its year lacks.
- Two lines give different riddles to one week of any year.
- Two weeks of the year being made have the same jugs or answer, scaled or not.
- The last line isn't blank and has no line ending. It may have been cut off, and `>>` would add to that line.

**A book should last about ten years.** Then some week has "no new riddle", and it's time to take out the oldest years or start a new book. Every line is solved on each run. A full book takes a few seconds, but a line of your own with four large jugs and a tap adds up to a fifth of a second.

## Starting the year gently
`--easy-first` makes the year as usual, and then lets solvable riddles with the same conditions trade weeks, so that those with the fewest moves come first. Riddles that tie stay in order. Every week has the conditions that it had, and impossible riddles stay where they are.

It goes with all the other options. A riddle takes the heading, the date and the picture names of the week that it lands in, and `--week` cuts one week from the new order.

**A week that a book keeps never moves,** however hard its riddle is. The other weeks trade around it. So for a gentle year in a book, give `--easy-first` when you first save its list. It changes nothing once the book keeps every week.

    tmp/jugs 2029 --book book.txt --easy-first --list >> book.txt

## Exit codes
The program exits with 2 for a wrong command line, such as one with an option given twice, or for a book that it can't read or refuses. It exits with 1 if it finds no new riddle for a week, or can't write its output. A closed pipe, as with `| head`, ends it quietly with 141.

## What's proved
`stet prove` proves the rules in this section for every input. The proofs cover the riddles that are found, and not how they're put into words or drawn. They're about runs that finish, and don't rule out a crash or an endless loop.

**The answers are right,** whether a week is chosen or kept.
- A pour stops only when one jug is empty or the other is full, and spills nothing. Water never appears without a tap, or disappears where waste is forbidden.
- Each answer keeps its riddle's conditions and leaves the target in a jug. No shorter sequence of moves does.
- No sequence of moves, however long, solves an impossible riddle, though its target fits in a jug. Its list of the amounts that can be measured is exact, as is the fewest moves for each.
- The obvious routine that an answer names keeps the conditions, and measures the target in just the stated moves. No routine is quicker, with any choice of jugs. That holds whether it always refills first or always last when both steps are due. In a tie, one that refills last is named.
- If no routine is named, none gets there. With just two jugs, a routine goes on until it needs a tap or a drain that isn't there.

**Riddles aren't repeated,** scaled or not.
- No two weeks of a calendar have the same jugs or the same answer.
- No chosen week has the jugs or the answer of any riddle in the book.

Only one shortest answer is compared for each riddle, so one week's answer may still solve another in as few moves. It's only tested that a riddle in the book is compared by the answer that its own year printed.

**The book is followed.**
- Every riddle that's read from a book is within the limits on jugs and targets, and none is dropped or overruled by a later line.
- A book is accepted only if its last line is blank or has its line ending.
- A kept week gets exactly the jugs, conditions and target that were read for it.

The reading itself is only tested: where each line ends, that just blank lines and comments are ignored, that a line's words are read rightly, and that a good book is accepted.

**Good riddles are chosen.**
- A chosen riddle is impossible, or else takes 5 to 11 moves where the obvious routine takes at least twice as many.
- No other target would give its jugs and conditions a better riddle of the same kind, solvable or impossible, by the rating in NOTES.md.
- Given a list of sets of jugs, the program picks a riddle as good as any from the first six that it can use, and gives up only if it can use none. It can use new jugs whose best riddle has a new answer. If several riddles tie for a set's best and only some are new, it may skip that set.

It's only tested that each week gets that pick from a shuffle of the right jugs.

**`--easy-first` only rearranges.**
- A year has the same riddles as without it, each once and with the same answer. Every week has the same conditions, and the same weeks are impossible. The rules above hold in either order.
- Putting a year in order leaves impossible and kept riddles where they are. Among the others with the same conditions, the fewest moves come first, and ties stay in order.

It's only tested that the option turns this ordering on.

## What's only tested
`stet test --scripts` tries the rules in this section on examples.

- The words say what was found. test/audit.py solves six whole calendars again from their printed words, and test/kept.py solves two more with kept weeks. This audit checks each answer, each routine and each reason why a riddle is impossible, and that no answer is printed twice.
- The pictures agree with the words. The audit reads those calendars' pictures by where each shape is on the page. It checks each jug's outline, water, color and labels, where each arrow starts and ends, the order and captions of the panels, the rows of blocks, the number line and the signs. It also checks that a riddle's picture says nothing about its answer.
- Every text in those pictures stays on the paper and in its panel, and clear of other text and drawings. It's measured in DejaVu Sans, which is wider than the Helvetica or Arial that the pictures ask for.
- With no book, every week of the year gets a riddle, and no seed can leave a week with fewer than six sets of jugs to choose from.
- A book lasts about ten years, and a year's list, given as the book, makes the same text and pictures with another seed. test/years.py tries both.
- With `--easy-first`, the printed riddles, the answers, the list and the pictures all show the new order. test/easy_first.py compares three years with and without it, one with kept weeks. A run that fails does so in the same way with the option as without.
- With two jugs, the routine solves every solvable riddle in the fewest moves. All sizes that a book allows are tried.
- No save leaves a riddle beside another's key. One week's save is tried with a failing disk, a kill or a power cut at each step, and with two runs at once. Runs that save to one folder take turns, but only on a disk that has locks. A power cut may still leave a new picture empty or cut short.
- The right lines of a book are ignored or refused. A run that's refused, or finds no new riddle, prints and saves nothing.
- The sizes of the chosen jugs, and the mix of conditions and of impossible riddles, are as NOTES.md says, with and without kept weeks.
- A calendar stays the same between runs. The list of 2027 and a few other weeks stay the same between versions too.
- A calendar has all the weeks of its year, each with the right date, and `--week` cuts the right one.
- The options, the exit codes and the saving of files work as described above.

One more rule is checked as the program runs: it stops if a jug is too big to draw. That can't happen with today's sizes.

## The code
| In src/ | What it has |
|-|-|
| main, options, saving | The command, its command line, and how it saves pictures |
| jugs, search | The rules of pouring, and the search of every reachable set of levels |
| routine, riddle | The obvious routine, and what makes a riddle good |
| repeats | When two riddles have the same jugs or answer, and when a year has no repeats |
| week_name, line, book | A week's name, a line of a list or a book, and a whole book |
| chooser, order, calendar | Which riddle each week gets, and how `--easy-first` moves them |
| wording, printout | The words, and the printed text |
| card, key, shelf, svg | The two pictures, the jugs in them, and the sheet that they're drawn on |

A subject's tests are in the .tests file beside its module, including those that run the whole command. They share the helpers in main.tests and samples.tests. The tests of a book that's nearly used up are in running_out.tests.

| In test/ | What it has |
|-|-|
| audit.py, kept.py, years.py, easy_first.py, run.sh | The scripts that try the built program |
| program.py, printout.py | How they run it, and split its text into weeks |
| solver.py, checks.py | The audit's own solver, and its checks of a calendar |
| pictures.py, font.py | How the audit reads a picture, and measures its text |
