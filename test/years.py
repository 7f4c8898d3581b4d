#!/usr/bin/env python3
"""Makes year after year from one book, as README.md says to, until the book is used up."""
import itertools
import os
import random

import printout
from program import check_same_pictures, output_of, run
from solver import Riddle, gist, shape


def scrambled(line):
    week, target, _, *sizes, conditions = line.split()
    return " ".join([week, target, "from", *reversed(sizes), conditions])


def check_list_remakes_its_year():
    lines = [scrambled(line) for line in output_of(2026, "--seed=1", "--list").splitlines()]
    random.Random(1).shuffle(lines)
    with open("list.txt", "w") as book:
        book.write("\n".join(lines) + "\n")
    assert (output_of(2026, "--seed=1", "--answers", "--out=first")
            == output_of(2026, "--seed=2", "--answers", "--out=second", "--book=list.txt"))
    check_same_pictures("first", "second", 2026, 53)


def check_years_never_repeat():
    shapes, gists = set(), []
    open("book.txt", "w").close()
    year = 2027
    while (listed := run(year, "--book=book.txt", "--list")).returncode == 0:
        print(f"checking {year}")
        with open("book.txt", "a") as book:
            book.write(listed.stdout)
        _, weeks = printout.split(output_of(year, "--book=book.txt", "--answers"))
        for week in weeks:
            riddle = Riddle(week.question())
            assert shape(riddle.sizes) not in shapes, "the book has these jugs"
            shapes.add(shape(riddle.sizes))
            if not week.is_impossible():
                assert gist(riddle, week.table()) not in gists, "the book has this answer"
                gists.append(gist(riddle, week.table()))
        year += 1

    assert listed.returncode == 1 and listed.stdout == "" and "no new riddle" in listed.stderr
    assert 10 <= year - 2027 <= 11


def check_book_of_all_jugs():
    with open("all.txt", "w") as book:
        for count in (2, 3, 4):
            for sizes in itertools.combinations(range(2, 25), count):
                print("rejected 1 from", *sizes, "sealed", file=book)
    result = run(2027, "--book=all.txt", "--out=unsaved")
    assert result.returncode == 1 and result.stdout == "" and not os.path.exists("unsaved")
    assert "no new riddle is left for week 1 " in result.stderr


check_list_remakes_its_year()
check_years_never_repeat()
check_book_of_all_jugs()
