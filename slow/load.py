#!/usr/bin/env python3
"""Times servers on a million ads and 10,000 pages, and checks that they give the same replies.

    slow/load.py FOLDER PROGRAM...

The catalog and the pages are made up, and kept in FOLDER for the next run. Each program is started
twice: at the default allowance, and at one so large that every reply is complete.
"""
import hashlib
import itertools
import json
import multiprocessing
import os
import random
import socket
import subprocess
import sys
import time

PORT = int(os.environ.get("PORT", 9471))
CALLERS = int(os.environ.get("CALLERS", 8))
ADS = int(os.environ.get("ADS", 1_000_000))
PAGES = 10_000
rng = random.Random(1)


def made_up_word():
    syllables = rng.randint(2, 4)
    return "".join(rng.choice("bcdfghklmnprstvz") + rng.choice("aeiou") for _ in range(syllables))


class Popular:
    """Items of which a few are drawn often, and most seldom."""

    def __init__(self, items, skew=1.0):
        self.items = items
        self.totals = list(itertools.accumulate((n + 1) ** -skew for n in range(len(items))))

    def draw(self, count):
        return rng.choices(self.items, cum_weights=self.totals, k=count)

    def draw_different(self, count):
        drawn = {}
        while len(drawn) < count:
            drawn.update(dict.fromkeys(self.draw(count - len(drawn))))
        return list(drawn)


def phrases(count, fewest_words, most_words):
    return [
        " ".join(made_up_word() for _ in range(rng.randint(fewest_words, most_words)))
        for _ in range(count)
    ]


def make_load(folder):
    subjects = Popular([Popular(phrases(1500, 1, 3), 0.9) for _ in range(300)], 0.6)
    everyday = Popular(list(dict.fromkeys(phrases(25_000, 1, 1)))[:20_000])
    sensitive = Popular(phrases(3000, 2, 3), 0.5)

    def ad(number, subject, shared):
        size = rng.randint(5, 20)
        light = rng.randint(1, min(4, size - 4))
        keywords = {word: rng.randrange(10, 101, 10) for word in everyday.draw(light)}
        keywords |= {it: rng.randrange(100, 1001, 50) for it in subject.draw(size - light - 3)}
        return {"id": f"ad-{number}", "keywords": keywords | shared}

    with open(f"{folder}/catalog.jsonl", "w") as file:
        left = ADS
        for number in itertools.count():
            [subject] = subjects.draw(1)
            size = rng.randint(8, 50) if rng.random() < 0.93 else rng.randint(50, 400)
            size = min(left, rng.randint(10_000, 20_000) if number % 2500 == 1000 else size)
            shared = {it: rng.randrange(300, 1001, 100) for it in subject.draw_different(3)}
            entry = {"advertiser": f"advertiser-{number}"}
            if rng.random() < 0.6:
                entry["excluded"] = sensitive.draw_different(rng.choice([10, 50, 500]))
            entry["ads"] = [ad(n, subject, shared) for n in range(size)]
            file.write(json.dumps(entry) + "\n")
            left -= size
            if left == 0:
                break

    with open(f"{folder}/pages.jsonl", "w") as file:
        for number in range(PAGES):
            main, second = subjects.draw(2)
            size = rng.randint(25, 100)
            step = 10 if number % 4 < 2 else 1  # Half of the pages have round weights.
            terms = {it: rng.randrange(300, 1001, step) for it in main.draw_different(size // 4)}
            terms |= {it: rng.randrange(100, 401, step) for it in second.draw_different(4)}
            for word in everyday.draw_different(size - len(terms)):
                terms[word] = rng.randrange(10, 101, step)
            if number % 2:
                terms |= {it: rng.randrange(0, 301, step) for it in sensitive.draw(rng.randint(1, 5))}
            file.write(json.dumps({"id": str(number), "terms": terms, "count": 5}) + "\n")


def call(pages, barrier, results):
    """One caller, who waits for each reply before it sends the next page."""
    with socket.socket(socket.AF_INET, socket.SOCK_DGRAM) as caller:
        caller.connect(("127.0.0.1", PORT))
        replies = []
        barrier.wait(60)
        for page in pages:
            caller.send(page)
            replies.append(caller.recv(65535))
        barrier.wait(600)
        results.put(replies)


def usage(pid):
    """The seconds of CPU that a process has used, and its peak memory in MB."""
    threads = os.listdir(f"/proc/{pid}/task")
    cpu = sum(int(open(f"/proc/{pid}/task/{it}/schedstat").read().split()[0]) for it in threads)
    peak = next(line for line in open(f"/proc/{pid}/status") if line.startswith("VmHWM"))
    return cpu / 1e9, int(peak.split()[1]) / 1000


def run(program, folder, pages, options):
    """Prints the times, and returns a digest of the replies."""
    barrier, results = multiprocessing.Barrier(CALLERS + 1), multiprocessing.Queue()
    command = [program, "--listen", f"127.0.0.1:{PORT}", "--catalog", f"{folder}/catalog.jsonl"]
    start = time.monotonic()
    server = subprocess.Popen([*command, "--max-wait", "30s", *options], stdout=subprocess.PIPE)
    try:
        assert server.stdout.readline().startswith(b"listening")
        loading = time.monotonic() - start
        for n in range(CALLERS):
            arguments = (pages[n::CALLERS], barrier, results)
            multiprocessing.Process(target=call, args=arguments, daemon=True).start()
        cpu_before, _ = usage(server.pid)
        barrier.wait(60)
        start = time.monotonic()
        barrier.wait(600)
        answering = time.monotonic() - start
        cpu, peak = usage(server.pid)
        replies = sorted(reply for _ in range(CALLERS) for reply in results.get())
    finally:
        server.kill()
        server.wait()

    complete = sum(reply.startswith(b'{"status":"complete"') for reply in replies) / len(pages)
    digest = hashlib.sha256(b"\n".join(replies)).hexdigest()[:8]
    print(
        f"{program}: start {loading:.3f} s, answers {answering:.3f} s "
        f"({cpu - cpu_before:.2f} s of CPU), {peak:.0f} MB, {complete:.0%} complete, {digest}"
    )
    return digest


def main():
    folder, *programs = sys.argv[1:]
    if not os.path.exists(f"{folder}/pages.jsonl"):
        os.makedirs(folder, exist_ok=True)
        make_load(folder)
    pages = open(f"{folder}/pages.jsonl", "rb").read().splitlines()
    for options in [[], ["--allowance", "1000000000"]]:
        digests = {run(program, folder, pages, options) for program in programs}
        assert len(digests) == 1, "the programs' replies differ"


if __name__ == "__main__":
    main()
