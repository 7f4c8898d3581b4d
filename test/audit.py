#!/usr/bin/env python3
"""Solves the calendars that $PROGRAM makes, from their printed words alone, and checks each answer
and picture. The arguments, if any, are pairs of a year and a seed."""
import sys

from checks import check_calendar

arguments = [int(word) for word in sys.argv[1:]] or [
    2026, 0, 2027, 0, 2027, 4, 2027, 162, 1, -2**63, 9999, 2**63 - 1,
]
for year, seed in zip(arguments[::2], arguments[1::2]):
    check_calendar(year, seed)
