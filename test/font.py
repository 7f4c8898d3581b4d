"""Measures text in DejaVu Sans, a wide font that a viewer often falls back on when it has neither
Helvetica nor Arial. It stands in for the title's serif font too."""
import string

LETTERS = " ',-.:·" + string.digits + string.ascii_letters

# Each letter's width at each weight, in percent of the font's size.
WIDTHS = {
    400: [
        32, 27, 32, 36, 32, 34, 32, 64, 64, 64, 64, 64, 64, 64, 64, 64, 64, 61, 63, 55, 63, 62, 35,
        63, 63, 28, 28, 58, 28, 97, 63, 61, 63, 63, 41, 52, 39, 63, 59, 82, 59, 59, 52, 68, 69, 70,
        77, 63, 58, 77, 75, 29, 29, 66, 56, 86, 75, 79, 60, 79, 69, 63, 61, 73, 68, 99, 69, 61, 69,
    ],
    700: [
        35, 31, 38, 42, 38, 40, 38, 70, 70, 70, 70, 70, 70, 70, 70, 70, 70, 67, 72, 59, 72, 68, 44,
        72, 71, 34, 34, 67, 34, 104, 71, 69, 72, 72, 49, 60, 48, 71, 65, 92, 65, 65, 58, 77, 76, 73,
        83, 68, 68, 82, 84, 37, 37, 77, 64, 100, 84, 85, 73, 85, 77, 72, 68, 81, 77, 110, 77, 72,
        73,
    ],
}

# The share of the font's size that's above the line that the letters stand on.
ASCENT = 0.76


def width(words, size, weight):
    """Some viewers round each letter to whole pixels, so this returns whichever is wider."""
    widths = [WIDTHS[weight][LETTERS.index(letter)] * size / 100 for letter in words]
    return max(sum(widths), sum(map(round, widths)))
