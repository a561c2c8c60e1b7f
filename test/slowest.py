#!/usr/bin/env python3
"""Sends the built server the slowest requests that we know of, and prints how long they took.

The page is 60,000 bytes of one-letter words. Each run of 1 to 32 of them is the one keyword of some
ad, so the page has about 890,000 keywords. The server gives up on a request after ten seconds of
work, so a search whose time grew with the square of that would get no reply.
"""
import json
import random
import string
import time

from server import connect, serving

rng = random.Random(1)

WORDS = rng.choices(string.ascii_lowercase + string.digits, k=29_975)
TEXT = " ".join(WORDS)
REQUEST = ('{"count":10,"passages":[{"weight":1,"text":"%s"}]}' % TEXT).ljust(60_000).encode()


def places_of_keywords():
    """How many places each has, in the order of their first ones."""
    places = {}
    for start in range(0, len(TEXT), 2):
        for end in range(start + 1, min(start + 64, len(TEXT) + 1), 2):
            places[TEXT[start:end]] = places.get(TEXT[start:end], 0) + 1
    return places


PLACES = places_of_keywords()


def ask(ads):
    """Returns the reply, the seconds that it took, and the server's peak memory in MB."""
    with open("slowest.jsonl", "w") as file:
        for number, (keyword, weight, is_barred) in enumerate(ads):
            excluded = '"a"' if is_barred else ""
            ad = '{"id":"a","keywords":{"%s":%d}}' % (keyword, weight)
            file.write('{"advertiser":"%d","excluded":[%s],"ads":[%s]}\n' % (number, excluded, ad))

    with serving("slowest.jsonl") as server, connect(timeout=60) as caller:
        start = time.monotonic()
        caller.send(REQUEST)
        reply = caller.recv(65535)
        seconds = time.monotonic() - start
        with open(f"/proc/{server.pid}/status") as status:
            peak = next(line for line in status if line.startswith("VmHWM"))
    return json.loads(reply), seconds, int(peak.split()[1]) / 1000


def check(name, ads):
    """Each ad is a keyword, its weight, and whether the ad's advertiser excludes the page."""
    reply, seconds, peak = ask(ads)
    print(f"{len(ads)} ads with {name}: {seconds * 1000:.0f} ms, and {peak:.0f} MB in all")
    assert reply["status"] == "best_so_far" and len(reply["ads"]) == 10
    for ad in reply["ads"]:
        keyword, weight, is_barred = ads[int(ad["advertiser"])]
        score = weight * min(PLACES[keyword], 3)
        assert not is_barred
        assert ad["score"] == score and ad["terms"] == {keyword: score}


def in_page_order(weight_of):
    return [(keyword, weight_of(at), at % 2 == 1) for at, keyword in enumerate(PLACES)]


def shuffled():
    """Large ties, whose order matters since most of their ads are barred."""
    keywords = [keyword for keyword, count in PLACES.items() if count == 1] * 3
    rng.shuffle(keywords)
    return [
        (keyword, rng.choice([999, 1000]) if at < 90_000 else 1, rng.random() < 0.99)
        for at, keyword in enumerate(keywords)
    ]


assert len(REQUEST) == 60_000
check("one weight", in_page_order(lambda at: 5))
check("rising weights", in_page_order(lambda at: 1 + at // 1000))
check("falling weights", in_page_order(lambda at: 1000 - at // 1000))
check("three weights, shuffled", shuffled())
