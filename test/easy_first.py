#!/usr/bin/env python3
"""Compares calendars with and without --easy-first, by their printed words and their pictures."""
from pathlib import Path

import printout
from program import check_same_pictures, output_of, write_kept_book


def expected_sources(conditions, moves, kept):
    """Gives each week in turn the shortest riddle that's left for it, or the first that ties."""
    left = [at for at, count in enumerate(moves) if count is not None and at + 1 not in kept]
    traders, sources = set(left), list(range(len(moves)))
    for at in sorted(traders):
        _, sources[at] = min((moves[other], other) for other in left
                             if conditions[other] == conditions[at])
        left.remove(sources[at])
    return sources


def check(year, seed, kept={}):
    """`kept` has a line without its week for each week that a book is to keep."""
    print(f"checking {year}, with seed {seed}")
    write_kept_book("kept.txt", year, kept)
    plain = [year, f"--seed={seed}", "--book=kept.txt"]
    names, lines = zip(*(row.split(" ", 1) for row in output_of(*plain, "--list").splitlines()))
    rules, weeks = printout.split(output_of(*plain, "--answers"))
    moves = [week.move_count() for week in weeks]
    sources = expected_sources([line.split()[-1] for line in lines], moves, kept)
    assert sources != sorted(sources), "this year would show nothing"

    listed = output_of(*plain, "--easy-first", "--list")
    assert listed.splitlines() == [f"{name} {lines[at]}" for name, at in zip(names, sources)]
    printed = output_of(*plain, "--easy-first", "--answers", f"--out={year}/easy")
    assert printed == printout.join(
        rules, [printout.Week(week.heading, weeks[at].body) for week, at in zip(weeks, sources)])

    # The list, given as the book, makes the same year without the option. So the pictures are
    # just those of each riddle in its new week.
    Path("list.txt").write_text(listed)
    assert output_of(year, "--book=list.txt", "--answers", f"--out={year}/remade") == printed
    check_same_pictures(f"{year}/easy", f"{year}/remade", year, len(weeks))


check(2027, 0)
check(9999, 2**63 - 1)
check(2026, 5, {
    1: "12 from 24 23 tap+drain",  # 44 moves
    13: "1 from 24 2 sealed",  # impossible
    18: "1 from 9 4 drain",  # two jugs
    19: "7 from 9 4 3 tap",  # no routine
    53: "1 from 3 2 sealed",  # one move
})
