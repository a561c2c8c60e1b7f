#!/usr/bin/env python3
"""Runs the built server on a large catalog, with several callers at once.

It checks some replies against scoring every ad, and prints how long they all took.
The catalog has 50 ads for each of ADVERTISERS, so ADVERTISERS=20000 makes a million.
"""
import contextlib
import itertools
import json
import math
import os
import random
import subprocess
import time
from concurrent.futures import ThreadPoolExecutor

from server import command, connect, serving

ADVERTISERS = int(os.environ.get("ADVERTISERS", 2000))
UNHURRIED = 100_000_000
rng = random.Random(1)


def popularity(count):
    return list(itertools.accumulate(1 / rank for rank in range(1, count + 1)))


SUBJECTS, SUBJECT_WORDS, COMMON_WORDS = popularity(500), popularity(400), popularity(5000)


def draw(table, count):
    return rng.choices(range(len(table)), cum_weights=table, k=count)


def terms(subject, own, common):
    """Heavy phrases about one subject, and lighter words that any subject has."""
    heavy = {f"s{subject} w{word}": rng.randint(200, 1000) for word in draw(SUBJECT_WORDS, own)}
    light = {
        f"c{word}": int(rng.randint(12, 60) * math.log(word + 2))
        for word in draw(COMMON_WORDS, common)
    }
    return heavy | light


def advertiser(number):
    [subject] = draw(SUBJECTS, 1)
    return {
        "advertiser": f"a{number}",
        "excluded": [f"c{rng.randrange(5000)}" for _ in range(10)],
        "ads": [{"id": str(ad), "keywords": terms(subject, 8, 2)} for ad in range(50)],
    }


def page():
    main, other = draw(SUBJECTS, 2)
    return terms(main, 12, 15) | terms(other, 4, 0)


def article():
    """A headline and a body, with 2,000 words in all. One word in ten is about a subject."""
    main, other = draw(SUBJECTS, 2)

    def text(own, second, common):
        phrases = [f"s{main} w{word}" for word in draw(SUBJECT_WORDS, own)]
        phrases += [f"s{other} w{word}" for word in draw(SUBJECT_WORDS, second)]
        phrases += [f"c{word}" for word in draw(COMMON_WORDS, common)]
        rng.shuffle(phrases)
        return "“" + " ".join(phrases) + "”"

    return [{"text": text(3, 0, 4), "weight": 10}, {"text": text(75, 22, 1796), "weight": 2}]


def weights_in(passages):
    """Each phrase of one or two words, with the weight that its places give it."""
    places = {}
    for passage in passages:
        words = passage["text"].strip("“”").split()
        for phrase in words + [" ".join(pair) for pair in zip(words, words[1:])]:
            places.setdefault(phrase, []).append(passage["weight"])
    return {phrase: min(sum(sorted(at)[-3:]), 1000) for phrase, at in places.items()}


def score_every_ad(catalog, weights):
    best = []
    for entry in catalog:
        if any(word in weights for word in entry["excluded"]):
            continue
        ads = []
        for ad in entry["ads"]:
            points = {t: w * weights[t] for t, w in ad["keywords"].items() if t in weights}
            ads.append({"ad": ad["id"], "score": sum(points.values()), "terms": points})
        best.append({"advertiser": entry["advertiser"]} | max(ads, key=lambda ad: ad["score"]))
    return sorted((ad for ad in best if ad["score"] > 0), key=lambda ad: -ad["score"])[:5]


def ask(sent, allowance):
    """Takes terms or a list of passages. Returns the reply, and how many milliseconds it took."""
    field = "passages" if isinstance(sent, list) else "terms"
    request = json.dumps({field: sent, "count": 5, "allowance": allowance}).encode()
    with connect() as caller:
        start = time.monotonic()
        caller.send(request)
        reply = caller.recv(65535)
        return json.loads(reply), (time.monotonic() - start) * 1000


def check_replies(catalog, make_page, weights_of):
    pages = [make_page() for _ in range(200)]
    right = [ask(sent, UNHURRIED)[0] for sent in pages]
    assert all(reply["status"] == "complete" for reply in right)
    for sent, reply in zip(pages[:10], right):
        assert reply["ads"] == score_every_ad(catalog, weights_of(sent)), sent

    with ThreadPoolExecutor(16) as callers:
        assert list(callers.map(lambda sent: ask(sent, UNHURRIED)[0], pages)) == right

    for allowance in [10_000, 100_000, 500_000, 2_000_000, UNHURRIED]:
        replies, times = zip(*(ask(sent, allowance) for sent in pages))
        for reply, full in zip(replies, right):
            assert reply["steps"] <= allowance
            assert reply == full or reply["status"] == "best_so_far"
        complete = sum(reply["status"] == "complete" for reply in replies) / len(pages)
        same = sum(a["ads"] == b["ads"] for a, b in zip(replies, right)) / len(pages)
        times = sorted(times)
        print(
            f"{make_page.__name__}s at {allowance} steps: "
            f"{complete:.0%} complete, {same:.0%} the right list, "
            f"{times[100]:.1f} ms at the median, {times[197]:.1f} ms at the 99th percentile"
        )


def check_overload():
    """Of a burst of slow requests, most are dropped, and then the server answers again."""
    slow = json.dumps({"terms": {f"c{word}": 9 for word in range(50)}, "count": 1}).encode()
    with connect(timeout=2) as caller:
        for _ in range(60):
            caller.send(slow)
        answered = 0
        with contextlib.suppress(TimeoutError):
            while caller.recv(65535):
                answered += 1
    assert 1 <= answered < 30, answered
    assert ask(page(), UNHURRIED)[0]["status"] == "complete"


def check_pipe():
    """A catalog that can't be read in pieces gives the same replies."""
    weights = page()
    with serving("large.jsonl"):
        expected = ask(weights, UNHURRIED)[0]
    os.mkfifo("piped.jsonl")
    with subprocess.Popen("cat large.jsonl > piped.jsonl", shell=True):
        with serving("piped.jsonl"):
            assert ask(weights, UNHURRIED)[0] == expected


def check_first_bad_line(catalog):
    """The cores read different parts of the file, and it's the first bad line that's named."""
    middle = len(catalog) // 2
    with open("bad.jsonl", "w") as file:
        entries = catalog[:middle] + [catalog[0]] + [[]] * 100_000
        file.writelines(json.dumps(entry) + "\n" for entry in entries)
    result = subprocess.run(command("bad.jsonl"), capture_output=True, text=True, timeout=60)
    assert result.returncode == 1
    assert f"line {middle + 1} of the catalog: the advertiser a0 is listed twice" in result.stderr


def main():
    catalog = [advertiser(number) for number in range(ADVERTISERS)]
    with open("large.jsonl", "w") as file:
        file.writelines(json.dumps(entry) + "\n" for entry in catalog)

    with serving("large.jsonl", "--allowance", str(UNHURRIED), "--max-wait", "30s"):
        check_replies(catalog, page, dict)
        check_replies(catalog, article, weights_in)
    with serving("large.jsonl", "--allowance", str(UNHURRIED), "--max-wait", "1ms"):
        check_overload()
    check_pipe()
    check_first_bad_line(catalog)


main()
