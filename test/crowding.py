#!/usr/bin/env python3
"""Checks that an advertiser can't slow the server's start by how it spells its keywords or ids.

The spellings are aimed at a hash that the server no longer has, whose keys were constants in the
source. OLD_KEYS and old_hash copy that one, so this script fails if it comes back. They needn't
follow src/hasher.stet, which draws secret keys at each start. It's src/hasher.tests that aims at
today's hash.
"""
import itertools
import json
import os
import struct

from server import serving

OLD_KEYS = [0xFF358DCCAA6C78A5, 0x8BFF4B93962EACC9, 0x4B33FF2ED433D4A3, 0x4D5A2DFF1DE1AA47]

# These have the same 64 bits of hash with the old keys. Finding them took nine seconds.
TWINS = ["cecmepfhfpeihgmn".ljust(32, "q"), "ajagpknopbimdjfh".ljust(32, "q")]


def mix(a, b):
    high, low = divmod(a * b, 1 << 64)
    return high ^ low


def old_hash(text):
    a, b, c, d = struct.unpack("<4Q", text.encode().ljust(32, b"\0"))
    return mix(a ^ OLD_KEYS[0], b ^ OLD_KEYS[1]) ^ mix(c ^ OLD_KEYS[2], d ^ OLD_KEYS[3])


def ads_with_keywords_of(pieces):
    words = ["".join(chosen) for chosen in itertools.product(pieces, repeat=15)]
    return [
        {"id": str(first), "keywords": dict.fromkeys(words[first : first + 1000], 1)}
        for first in range(0, len(words), 1000)
    ]


def ads_with_ids(is_wanted):
    ids = itertools.islice(filter(is_wanted, map(str, itertools.count())), 100_000)
    return [{"id": it, "keywords": {"tea": 1}} for it in ids]


def seconds_to_start(ads):
    """It's the processor's time, which other work on the machine hardly changes."""
    with open("crowded.jsonl", "w") as file:
        json.dump({"advertiser": "x", "ads": ads}, file)
    before = os.times()
    with serving("crowded.jsonl"):
        pass
    return os.times().children_user - before.children_user


def is_no_slower(name, ordinary, aimed):
    usual, taken = seconds_to_start(ordinary), seconds_to_start(aimed)
    print(f"{name}: {taken:.2f} s, against {usual:.2f} s for ordinary ones")
    return taken < 3 * usual + 0.5


def main():
    assert old_hash(TWINS[0]) == old_hash(TWINS[1])
    verdicts = [
        is_no_slower(
            "keywords", ads_with_keywords_of(["a" * 32, "b" * 32]), ads_with_keywords_of(TWINS)
        ),
        is_no_slower(
            "ids", ads_with_ids(lambda _: True), ads_with_ids(lambda it: old_hash(it) >> 61 == 0)
        ),
    ]
    assert all(verdicts), "the start was slow"


main()
