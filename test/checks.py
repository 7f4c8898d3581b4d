"""The audit's checks: that a calendar's words and pictures agree with what solver.py finds."""
import datetime
import math
import re
from collections import namedtuple

import pictures
import printout
from pictures import BLUE, DEEP_BLUE, GOLD, GRAY, RED, Badge
from printout import between, numbers, one_line
from program import output_of, week_name, write_kept_book
from solver import OUTSIDE, Riddle, gist, shape

Step = namedtuple("Step", "caption move levels")


def levels_in(scene, riddle, wanted=None):
    """Returns the levels that are drawn, and checks that the outlines, the labels and the colors
    agree with them."""
    jugs = scene.jugs(max(riddle.sizes))
    assert [jug.size for jug in jugs] == riddle.sizes
    for jug in jugs:
        assert jug.labels == [f"{jug.level:g}", f"of {jug.size:g}"]
        assert jug.color == (GOLD if jug.level == wanted else BLUE)
    return tuple(jug.level for jug in jugs)


def opening(label, heading, riddle, question):
    liters = "1 liter" if riddle.target == 1 else f"{riddle.target} liters"
    return f"{label} · {heading} Measure {liters} {question}"


def check_card(riddle, card, opening_words, rules):
    assert levels_in(card, riddle) == riddle.start
    assert card.badges() == [
        Badge("tap", DEEP_BLUE, False, "Tap") if riddle.has_tap
        else Badge("tap", RED, True, "No tap"),
        Badge("drain", DEEP_BLUE, False, "Drain") if riddle.may_waste
        else Badge("drain", RED, True, "No waste"),
    ]

    # It says nothing else, so it can't give the answer away.
    labels = [*(badge.label for badge in card.badges()), *map(str, riddle.start),
              *(f"of {size}" for size in riddle.sizes)]
    assert " ".join(card.texts()) == " ".join([opening_words, *labels, rules])


def in_moves(count):
    return "1 move" if count == 1 else f"{count} moves"


def check_short_account(riddle, account, routine_length):
    """Two jugs lack a tap or a drain. The account gives no order, so it has to be right in both."""
    scoop, receiver = numbers(account)
    jugs = f"the {scoop}-liter jug into the {receiver}-liter jug"
    assert account == (
        f"keep pouring {jugs}, and refill the first at the tap whenever it's empty." if riddle.has_tap
        else f"keep pouring {jugs}, and pour the second down the drain whenever it's full."
        if riddle.may_waste else f"pour {jugs}.")
    for refills_first in (True, False):
        assert routine_length == riddle.routine_length(
            *map(riddle.sizes.index, (scoop, receiver)), OUTSIDE, OUTSIDE, refills_first)


def check_full_account(riddle, account, routine_length, refills_first):
    parts = re.search(r"pouring (.*?) into (.*?), refill (.*?) whenever .* second (.*)", account)
    assert routine_length == riddle.routine_length(*map(riddle.jug, parts.groups()), refills_first)
    turn = "first" if refills_first else "last"
    assert account.endswith(f"If both are due at once, the refill comes {turn}.")


def check_routine(riddle, answer):
    """Returns the best routine's number of moves, which is infinite if none gets there."""
    first, last = (riddle.best_routine_length(refills_first) for refills_first in (True, False))
    if first == last == math.inf:
        assert answer.endswith("will do. The obvious routine never gets there.")
        return math.inf

    routine_length = numbers(answer)[1]
    assert f"The obvious routine takes {in_moves(routine_length)} at best" in answer
    assert routine_length == min(first, last), "the stated count isn't the best routine's"
    account = answer.split(" at best: ")[1]
    if len(riddle.sizes) == 2 and not (riddle.has_tap and riddle.may_waste):
        check_short_account(riddle, account, routine_length)
    else:
        check_full_account(riddle, account, routine_length, refills_first=first < last)
    return routine_length


def check_table(riddle, table):
    """Plays the table's moves, and returns a Step for the start and for each of them."""
    header, start, *rows = [re.split(r" {2,}", row.strip()) for row in table.splitlines()]
    assert header == [f"{size} L" for size in riddle.sizes]
    assert start == ["Start", *map(str, riddle.start)]
    steps = [Step("Start", None, riddle.start)]
    for count, (label, words, *printed_levels) in enumerate(rows, 1):
        move = riddle.move(words)
        levels = riddle.pour(steps[-1].levels, *move)
        assert label == f"{count}." and levels == tuple(map(int, printed_levels))
        steps.append(Step(f"{count}. {words}", move, levels))
    assert riddle.target in steps[-1].levels
    return steps


def check_panels(riddle, key, steps):
    assert steps == [Step(panel.texts()[0], panel.flow(max(riddle.sizes)),
                          levels_in(panel, riddle, riddle.target)) for panel in key.panels()]


def check_blocks(key, move_count, routine_length):
    if routine_length == math.inf:
        assert key.bars() == []
    else:
        assert key.bars() == [("This answer", move_count, in_moves(move_count)),
                              ("Obvious routine", routine_length, in_moves(routine_length))]


def check_solution(riddle, week, key, is_kept):
    fewest, _ = riddle.explore()
    stated = week.move_count()
    assert week.answer().startswith(f"It takes {in_moves(stated)}, and no fewer will do.")
    steps = check_table(riddle, week.table())
    assert stated == len(steps) - 1 == fewest[riddle.target]
    routine_length = check_routine(riddle, week.answer())
    assert is_kept or (5 <= stated <= 11 and 2 * stated <= routine_length < math.inf)
    check_panels(riddle, key, steps)
    check_blocks(key, stated, routine_length)


def check_impossible(riddle, answer, key):
    fewest, reachable = riddle.explore()
    assert riddle.target not in fewest
    listed = []
    for low, high in re.findall(r"(\d+)(?: to (\d+))?", between(answer, "measure only", "liters")):
        listed += range(int(low), int(high or low) + 1)
    assert listed == sorted(set(fewest) - {0})

    if "multiple of" in answer:
        factor = numbers(answer)[0]
        assert riddle.target % factor and not any(size % factor for size in riddle.sizes)
    else:
        assert numbers(answer.replace(",", ""))[0] == len(reachable)

    assert key.badges() == [Badge(str(amount), BLUE, False, "") if amount in fewest
                            else Badge(str(amount), RED, True, "target") if amount == riddle.target
                            else Badge(str(amount), GRAY, True, "")
                            for amount in range(1, max(riddle.sizes) + 1)]

    panels = key.panels()
    assert len(panels) == len(listed)
    for amount, panel in zip(listed, panels):
        levels, caption = levels_in(panel, riddle, amount), panel.texts()[0]
        assert amount in levels and levels in reachable
        assert re.fullmatch(r"\d+ liters? (in \d+ \w+|at the start)", caption)
        assert (numbers(caption) + [0])[:2] == [amount, fewest[amount]]


def check_mix(riddles, impossible_weeks, kept):
    for number, riddle in enumerate(riddles, 1):
        assert riddle.start[0] == sum(riddle.start) == (0 if riddle.has_tap else max(riddle.sizes))
        if number in kept:
            assert riddle.line() == kept[number]
            continue
        assert len(riddle.sizes) == (3 if riddle.has_tap or riddle.may_waste else 4)
        assert riddle.sizes == sorted(set(riddle.sizes), reverse=True)
        assert 3 <= min(riddle.sizes) and 1 <= riddle.target < max(riddle.sizes) <= 24
        first = (number - 1) // 4 * 4
        conditions = [(other.has_tap, other.may_waste) for other in riddles[first:first + 4]]
        assert conditions.count((riddle.has_tap, riddle.may_waste)) == 1

    assert len({shape(riddle.sizes) for riddle in riddles}) == len(riddles)
    chosen = set(impossible_weeks) - set(kept)
    for first in range(1, 53, 13):
        quarter, middle = set(range(first, first + 13)), set(range(first + 1, first + 12))
        is_settled = quarter & set(kept) & set(impossible_weeks) or middle <= set(kept)
        assert len(chosen & quarter) == len(chosen & middle) == (0 if is_settled else 1)
    assert 53 not in chosen


def check_calendar(year, seed, kept={}):
    """`kept` has a line without its week for each week that a book is to keep."""
    arguments = [year, f"--seed={seed}"]
    if kept:
        write_kept_book("kept.txt", year, kept)
        arguments += ["--book", "kept.txt"]
    rules, weeks = printout.split(output_of(*arguments, "--answers", "--out", "pictures"))
    assert len(weeks) == datetime.date(year, 12, 28).isocalendar()[1]
    assert output_of(*arguments) == printout.join(rules, [week.without_answer() for week in weeks])

    riddles, impossible_weeks, gists = [], [], []
    for number, week in enumerate(weeks, 1):
        print(f"checking week {number} of {year}, with seed {seed}")
        heading, question, answer = week.heading, week.question(), week.answer()
        monday = datetime.date.fromisocalendar(year, number, 1)
        assert heading == f"Week {number} of {year}, from Monday, {monday:%B} {monday.day}"
        riddle = Riddle(question)
        riddles.append(riddle)

        name = f"pictures/{week_name(year, number)}"
        card, key = pictures.read(f"{name}-riddle.svg"), pictures.read(f"{name}-key.svg")
        check_card(riddle, card, opening("Riddle", heading, riddle, question), one_line(rules))
        verdict, explanation = answer.split(". ", 1)
        assert " ".join(key.texts()).startswith(opening("Key", heading, riddle, question))
        assert f"{verdict}." in key.texts() and explanation in " ".join(key.texts())
        if week.is_impossible():
            impossible_weeks.append(number)
            check_impossible(riddle, answer, key)
        else:
            check_solution(riddle, week, key, number in kept)
            assert gist(riddle, week.table()) not in gists, "an earlier week has the same answer"
            gists.append(gist(riddle, week.table()))

    check_mix(riddles, impossible_weeks, kept)
    assert output_of(*arguments, "--list").splitlines() == [
        f"{week_name(year, number)} {riddle.line()}" for number, riddle in enumerate(riddles, 1)]
