# Speed
These are for four cores. `slow/load.py FOLDER tmp/main` makes up a catalog of a million ads with about twelve keywords each, and has eight callers send 10,000 pages of 25 to 100 terms. Given two programs, it also checks that their replies are the same.

| Allowance | Start | All the answers | Marked complete | Peak memory |
|-|-|-|-|-|
| 500,000, the default | 0.2 s | 0.55 s | 99.96% | 146 MB |
| 1,000,000,000 | 0.2 s | 0.55 s | 100% | 146 MB |

Single requests, on another million ads that prune less well, from test/large.py with `ADVERTISERS=20000`:

| Allowance | Marked complete | Had the right list | Median | 99th percentile |
|-|-|-|-|-|
| 10,000 | 3% | 46% | 0.1 ms | 0.3 ms |
| 100,000 | 44% | 92% | 0.3 ms | 0.4 ms |
| 500,000, the default | 84% | 100% | 0.3 ms | 1.1 ms |
| 100,000,000 | 100% | 100% | 0.3 ms | 1.9 ms |

That's of 200 pages. In the owner's own measurement on a million ads, 99.8% of pages got the right three ads at the default, with a 99th percentile under 2 ms.

A house ad adds a few microseconds, even if one advertiser has all the million ads, or each has its own. test/house.py measures that.

The catalog is read on every core. A request runs on one, and so do all the requests from one socket, so send from several.

## Articles
test/large.py also sends 200 articles of 2,000 words to those million ads, and asks for five ads. A list is right if it's the same as the complete one.

| Allowance | Marked complete | Had the right list | Median | 99th percentile |
|-|-|-|-|-|
| 10,000 | 0% | 0% | 0.6 ms | 0.8 ms |
| 100,000 | 0% | 4% | 1.0 ms | 1.4 ms |
| 500,000, the default | 0% | 55% | 3.8 ms | 4.4 ms |
| 2,000,000 | 0% | 98% | 14 ms | 17 ms |
| 100,000,000 | 100% | 100% | 40 ms | 71 ms |

So expect `best_so_far` for an article. It has hundreds of keywords, so few ads can be ruled out unseen. These articles also have over 700 words that someone has excluded, and checking one advertiser takes a step for each. Finding the phrases takes about half a millisecond.

## The slowest requests
These are the slowest that anyone has built, at the default allowance. Each needs a catalog that's made for it.

- **Without passages, about 50 ms.** It has 570 terms, and the catalog ties on all of them.
- **With passages, about 1 s.** It's 60,000 bytes of one-letter words, and nearly every run of up to 32 of them is a keyword, which makes 880,000. Those are in 2.7 million ads that mostly tie, and mostly exclude the page. test/slowest.py builds it. A lower allowance helps only so far, since finding that many keywords takes about 0.2 s.

## Under a flood
A request's wait is counted from when the server takes it from its socket, so a reply can come later than `--max-wait` by about the time that one core takes for sixteen requests. With the defaults, replies took about 60 ms in a flood of 1 ms requests, 100 ms in a flood of articles, and 0.8 s in a flood of the slowest request without passages. In a flood of the slowest with passages they took 13 s, and the server's memory reached 4.3 GB.

Each thread holds up to 4096 waiting requests, of any size, and there are sixteen threads for each core. A flood of 60 KB datagrams took 0.6 GB with the default `--max-wait`, and 2.4 GB with `--max-wait 1s`. Only trusted senders can do that.
