"""The Python side of scripts.stet."""
import unicodedata
from functools import cache
from itertools import groupby

from stet import Level, Run

LEVEL_OF_TAG = {"<super>": Level.raised, "<sub>": Level.lowered}


@cache
def leveled_parts(char):
    """Returns the (level, character) pairs that a character is made of."""
    fields = unicodedata.decomposition(char).split()
    if not fields:
        return [(Level.baseline, char)]
    if fields[0] in LEVEL_OF_TAG:
        return [(LEVEL_OF_TAG[fields[0]], char)]

    # A superscript can hide under another tag: "㎡" is <square> "m" and "²".
    codes = [field for field in fields if not field.startswith("<")]
    return [part for code in codes for part in leveled_parts(chr(int(code, 16)))]


def split(text: str) -> list[Run]:
    parts = (part for char in text for part in leveled_parts(char))
    return [
        Run(level, unicodedata.normalize("NFKD", "".join(char for _, char in run)))
        for level, run in groupby(parts, key=lambda part: part[0])
    ]
