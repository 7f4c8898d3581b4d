"""The audit's own model of a riddle, made from its printed words. It shares nothing with the
program, so that one slip can't be in both."""
import itertools
import math
from fractions import Fraction

from printout import between, numbers

OUTSIDE = None  # Water comes from here through the tap, and goes here down the drain.


class Riddle:
    def __init__(self, question):
        self.sizes = numbers(between(question, "that hold", "liters"))
        [self.target] = numbers(between(question, "Get exactly", "liter"))
        self.has_tap = "no tap" not in question
        self.may_waste = "mustn't waste" not in question
        self.start = tuple(size if f"The {size}-liter jug is full" in question else 0
                           for size in self.sizes)
        jugs = list(range(len(self.sizes)))
        self.moves = [(source, sink)
                      for source in jugs + [OUTSIDE] * self.has_tap
                      for sink in jugs + [OUTSIDE] * self.may_waste if source != sink]

    def line(self):
        """Returns the riddle as a list gives it, without the week."""
        conditions = "+".join(["tap"] * self.has_tap + ["drain"] * self.may_waste) or "sealed"
        return f"{self.target} from {' '.join(map(str, self.sizes))} {conditions}"

    def pour(self, levels, source, sink):
        """Moves the water a liter at a time, until it has to stop."""
        assert (source, sink) in self.moves
        levels = list(levels)
        while ((source is OUTSIDE or levels[source] > 0)
               and (sink is OUTSIDE or levels[sink] < self.sizes[sink])):
            if source is not OUTSIDE:
                levels[source] -= 1
            if sink is not OUTSIDE:
                levels[sink] += 1
        return tuple(levels)

    def explore(self):
        """Returns the fewest moves for each amount, and all the levels that can be reached."""
        fewest, seen, latest = {}, set(), {self.start}
        for count in itertools.count():
            if not latest:
                return fewest, seen
            seen |= latest
            for amount in itertools.chain(*latest):
                fewest.setdefault(amount, count)
            latest = {self.pour(levels, *move) for levels in latest for move in self.moves} - seen

    def routine_length(self, scoop, receiver, source, sink, refills_first):
        levels, seen = self.start, set()
        while self.target not in levels:
            if levels in seen:
                return math.inf
            seen.add(levels)
            must_wait = refills_first and levels[scoop] == 0
            if levels[receiver] == self.sizes[receiver] and not must_wait:
                move = receiver, sink
            elif levels[scoop] == 0:
                move = source, scoop
            else:
                move = scoop, receiver
            if move not in self.moves:
                return math.inf
            levels = self.pour(levels, *move)
        return len(seen)

    def best_routine_length(self, refills_first):
        if len(self.sizes) == 2:
            return min(self.routine_length(scoop, 1 - scoop, OUTSIDE, OUTSIDE, refills_first)
                       for scoop in (0, 1))
        return min((self.routine_length(scoop, receiver, source, sink, refills_first)
                    for scoop, receiver in itertools.permutations(range(len(self.sizes)), 2)
                    for source, filled in self.moves if filled == scoop and source != receiver
                    for cleared, sink in self.moves if cleared == receiver and sink != scoop),
                   default=math.inf)

    def jug(self, words):
        return self.sizes.index(numbers(words)[0]) if numbers(words) else OUTSIDE

    def move(self, words):
        jugs = [self.sizes.index(size) for size in numbers(words)]
        if words.startswith("Fill"):
            return OUTSIDE, jugs[0]
        return (jugs[0], OUTSIDE) if words.startswith("Empty") else tuple(jugs)


def gist(riddle, table):
    """Returns the amounts that each move leaves, as shares of the target, whatever jugs they're in."""
    rows = [numbers(row)[-len(riddle.sizes):] for row in table.splitlines()[2:]]
    return [sorted(Fraction(level, riddle.target) for level in row if level) for row in rows]


def shape(sizes):
    """Returns the sizes in lowest terms, so that jugs in proportion have the same shape."""
    return tuple(size // math.gcd(*sizes) for size in sorted(sizes))
