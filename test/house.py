#!/usr/bin/env python3
"""Checks that a house ad doesn't slow the built server's replies, on a million ads.

The ads are all one advertiser's, or each has an advertiser of its own, so that going through
either list would take milliseconds. The page is tiny, so that nothing else hides the time.
"""
import contextlib
import json
import statistics
import time

from server import connect, serving

ADS = 1_000_000


@contextlib.contextmanager
def caller_for(advertisers):
    """Takes each advertiser's name and its ads' ids."""
    with open("house.jsonl", "w") as file:
        for name, ids in advertisers:
            ads = ",".join('{"id":"%s","keywords":{"tea":1}}' % it for it in ids)
            file.write('{"advertiser":"%s","ads":[%s]}\n' % (name, ads))

    with serving("house.jsonl"), connect() as caller:
        yield caller


def ask(caller, request):
    """Returns the reply, and how many milliseconds it took."""
    datagram = json.dumps(request, ensure_ascii=False).encode()
    start = time.monotonic()
    caller.send(datagram)
    reply = caller.recv(65535)
    return json.loads(reply), (time.monotonic() - start) * 1000


def check(caller, advertiser, ad, unknown=None):
    """`unknown` is the part that isn't in the catalog."""
    plain, house = {"terms": {"rain": 1}}, {"advertiser": advertiser, "ad": ad}
    if unknown:
        expected = {"status": "refused", "reason": f'"house.{unknown}": is unknown'}
    else:
        shown = house | {"score": 0, "terms": {}, "house": True}
        expected = {"status": "complete", "ads": [shown], "steps": 0}

    without, with_house = [], []
    for _ in range(500):
        without.append(ask(caller, plain)[1])
        reply, taken = ask(caller, plain | {"house": house})
        assert reply == expected, reply
        with_house.append(taken)
    usual, taken = statistics.median(without), statistics.median(with_house)
    print(f"{advertiser}, {ad}: {taken:.3f} ms, against {usual:.3f} ms with no house ad")
    assert taken < 2 * usual + 0.1


def check_longest_names(caller):
    """A name can fill a request. Its marks are out of order, which could make comparing it slow."""
    marks = "a" + "\u0301" * 14_950 + "\u0316" * 14_950
    for house, status in [
        ({"advertiser": "STORE".center(59_900), "ad": "ad-0"}, "complete"),
        ({"advertiser": marks, "ad": "ad-0"}, "refused"),
        ({"advertiser": "store", "ad": marks}, "refused"),
    ]:
        reply, taken = ask(caller, {"passages": [], "house": house})
        print(f"a name that fills the request: {status} in {taken:.1f} ms")
        assert reply["status"] == status and "bytes" not in reply.get("reason", "")


with caller_for([("store", (f"ad-{n}" for n in range(ADS)))]) as caller:
    for number in [0, ADS - 1]:
        check(caller, "store", f"ad-{number}")
    check(caller, "store", f"ad-{ADS}", unknown="ad")
    check_longest_names(caller)

with caller_for((f"shop-{n}", ["a"]) for n in range(ADS)) as caller:
    for number in [0, ADS - 1]:
        check(caller, f"shop-{number}", "a")
    check(caller, f"shop-{ADS}", "a", unknown="advertiser")
