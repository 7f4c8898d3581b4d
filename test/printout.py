"""Takes a printed calendar apart into its weeks, and their words."""
import re
from collections import namedtuple


def numbers(text):
    return [int(digits) for digits in re.findall(r"\d+", text)]


def between(text, before, after):
    return text.split(before, 1)[1].split(after, 1)[0]


def one_line(text):
    return " ".join(text.split())


class Week(namedtuple("Week", "heading body")):
    """A week as --answers prints it. Its body is all that's under the heading, unchanged."""

    def paragraphs(self):
        return self.body.split("\n\n")

    def question(self):
        return one_line(self.paragraphs()[0])

    def answer(self):
        return one_line(self.paragraphs()[1])

    def is_impossible(self):
        return self.answer().startswith("It can't be done.")

    def move_count(self):
        return None if self.is_impossible() else int(re.match(r"It takes (\d+)", self.answer())[1])

    def table(self):
        return self.paragraphs()[2]

    def without_answer(self):
        return Week(self.heading, self.paragraphs()[0] + "\n")


def split(printed):
    """Returns the rules and the weeks, which `join` puts together again byte for byte."""
    rules, *weeks = re.split(r"\n(?=Week )", printed)
    return rules, [Week(*week.split("\n", 1)) for week in weeks]


def join(rules, weeks):
    return "\n".join([rules, *(f"{week.heading}\n{week.body}" for week in weeks)])
