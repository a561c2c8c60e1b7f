#!/usr/bin/env python3
"""Floods the built server from many callers, and checks how late its replies are."""
import contextlib
import json
import os
import random
import selectors
import time

from server import connect, serving

CALLERS = 200
MAX_WAIT = 0.3
SECONDS = 4
OVERLOAD = 8  # The callers send this many times what the server could answer.
CORES = min(len(os.sched_getaffinity(0)), 4)
THREADS_PER_CORE = 16

# The page has every keyword, so a search can skip very few ads.
WORDS = [f"w{n}" for n in range(50)]
TERMS = json.dumps({word: 9 + n for n, word in enumerate(WORDS)})
rng = random.Random(1)


def some_keywords():
    return {word: rng.randint(1, 1000) for word in rng.sample(WORDS, 6)}


def write_catalog():
    with open("flood.jsonl", "w") as file:
        for number in range(2000):
            ads = [{"id": str(ad), "keywords": some_keywords()} for ad in range(100)]
            file.write(json.dumps({"advertiser": str(number), "ads": ads}) + "\n")


def send(caller):
    caller.send(f'{{"id":"{time.monotonic()}","terms":{TERMS}}}'.encode())


def receive(caller):
    """Returns how many seconds a reply took, and its ads."""
    reply = json.loads(caller.recv(65535))
    return time.monotonic() - float(reply["id"]), reply["ads"]


def ask_alone():
    with connect() as caller:
        send(caller)
        return receive(caller)


def flood(rate):
    """Sends `rate` requests a second. Returns how many went, and the replies."""
    sent, replies = 0, []
    with contextlib.ExitStack() as stack:
        callers = [stack.enter_context(connect()) for _ in range(CALLERS)]
        waiting = stack.enter_context(selectors.DefaultSelector())
        for caller in callers:
            waiting.register(caller, selectors.EVENT_READ)

        start = time.monotonic()
        while (elapsed := time.monotonic() - start) < SECONDS:
            for _ in range(min(int(elapsed * rate) - sent, CALLERS)):
                send(callers[sent % CALLERS])
                sent += 1
            replies += [receive(key.fileobj) for key, _ in waiting.select(0.001)]
    return sent, replies


def check_flood():
    alone = [ask_alone() for _ in range(9)]
    quickest, right = min(delay for delay, _ in alone), alone[0][1]
    sent, replies = flood(OVERLOAD * CORES / quickest)

    # The bound goes by the pace that this machine kept during the flood, whatever else it was doing.
    # A turn is the time in which each thread answers once. With the limit on searches at once, a
    # reply comes about half a turn after MAX_WAIT. Without it, it's a turn and a half.
    turn = THREADS_PER_CORE * CORES * SECONDS / len(replies)
    promised = MAX_WAIT + turn
    delays = sorted(delay for delay, _ in replies)
    median, high = delays[len(delays) // 2], delays[len(delays) * 9 // 10]
    print(
        f"{len(replies)} of {sent} answered, with a turn of {turn * 1000:.0f} ms: after "
        f"{median * 1000:.0f} ms at the median, and {high * 1000:.0f} ms at the 90th percentile"
    )
    assert len(replies) < sent / 2, "the server wasn't overloaded"
    assert len(replies) > CALLERS, "the server all but stopped answering"
    assert median < promised and high < 2 * promised, "the replies were late"
    assert all(ads == right for _, ads in replies)

    time.sleep(2 * promised)
    assert ask_alone()[1] == right


def main():
    write_catalog()
    options = ["--allowance", "100000000", "--max-wait", f"{MAX_WAIT}s"]
    with serving("flood.jsonl", *options, cores=CORES):
        check_flood()


main()
