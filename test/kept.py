#!/usr/bin/env python3
"""Audits calendars in which a book keeps some weeks, with riddles at the edges of what it allows."""
from checks import check_calendar

check_calendar(2026, 0, {
    1: "1 from 3 2 sealed",  # the smallest jugs, and one move
    2: "12 from 24 23 tap+drain",  # 44 moves
    3: "23 from 24 21 2 tap",  # a routine of 45 moves
    4: "1 from 7 4 tap",  # a routine with no drain, from the small jug
    5: "7 from 9 4 3 tap",  # no routine
    6: "1 from 9 4 drain",  # a routine with no tap
    7: "18 from 24 13 12 drain",
    13: "1 from 24 2 sealed",  # impossible, at the edge of its quarter
    17: "11 from 24 23 3 2 tap+drain",
    18: "4 from 8 5 3 sealed",
    30: "23 from 24 22 20 2 tap",  # impossible, and so is the next
    31: "4 from 5 3 tap",
    53: "3 from 4 2 tap+drain",  # impossible, and in no quarter
})

# The first quarter has no room for an impossible week, and the second has just week 25.
weeks = [*range(2, 13), *range(15, 25)]
check_calendar(1, 7, {
    number: f"{size - 3} from {size} 3 sealed" for number, size in zip(weeks, range(4, 25))
})
