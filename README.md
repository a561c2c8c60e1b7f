# Best Ads Before the Deadline

This server picks the most relevant ads for a web page, when there are only milliseconds to do it in. You send it the page's text, or a list of its terms, in one UDP datagram. It replies with a short list of ads, and the terms behind each one's score. It keeps advertisers off pages that have a phrase they excluded, and it uses nothing about the reader.

Each request gets an allowance of work, which is counted in steps. The server skips the ads that can't win, and says whether its list is complete. If the allowance runs out, it sends a hurried reply, with the best ads that it has found so far.

Start with [Try it](#try-it) and [What you can rely on](#what-you-can-rely-on). After those, there's a section each for [callers](#for-callers), [advertisers](#for-advertisers) and [whoever runs the server](#for-whoever-runs-the-server).

## Try it
Build the server, and start it with the example's catalog of ads:

    stet build
    tmp/main --listen 127.0.0.1:9000 --catalog example/catalog.jsonl

It prints `listening on 127.0.0.1:9000 with 4 ads`. In another terminal, use bash to send it a page's headline and body, and to read the reply:

    exec 3<>/dev/udp/127.0.0.1/9000
    headline='{"text":"Best Running-Shoes for Boston","weight":10}'
    body='{"text":"The Boston marathon is hard on running shoes.","weight":2}'
    printf '{"count":2,"passages":[%s,%s]}' "$headline" "$body" >&3
    dd bs=65535 count=1 status=none <&3

The reply is one line, which is wrapped here. "running shoes" is in the headline and the body, so it weighs 12 on the page. Stride's ad gives it a weight of 90, which makes 1080 points.

    {"status":"complete","ads":[
      {"advertiser":"stride","ad":"racer","score":1200,"terms":{"running shoes":1080,"marathon":120}},
      {"advertiser":"skyway","ad":"boston","score":960,"terms":{"boston":960}}],"steps":9}

If you already know the page's terms, you can send those instead:

    printf '{"id":"p1","terms":{"Marathon":10,"boston":2,"rail strike":0}}' >&3
    dd bs=65535 count=1 status=none <&3

This time Skyway's ad for Boston is missing, because Skyway excludes "strike".

    {"status":"complete","id":"p1","ads":[
      {"advertiser":"stride","ad":"racer","score":600,"terms":{"Marathon":600}},
      {"advertiser":"quench","ad":"sport","score":500,"terms":{"Marathon":500}}],"steps":12}

## What you can rely on
`stet prove --thorough` checks the proofs, which are of the code that the server runs. `stet test --thorough --scripts` runs the tests.

### What is proved
- **A complete list is the right one.** Apart from a house ad, which is one that the caller names to fill a short list, it's what scoring every ad gives, ties included. That covers finding and weighing the keywords in a page's text.
- **An advertiser is never listed on a page that it excluded,** even in a hurried reply or as a house ad. [What an exclusion catches](#what-an-exclusion-catches) says which pages those are. They include any that has the excluded words in a row, in one term or passage.
- **No advertiser is listed twice,** even with a house ad, or under names that differ only in case or white space.
- **Every score is real.** Each ad has its own advertiser, id and score. Its terms are its own keywords, with their real points. They add up to the score, together with `other`, which has the points of any that didn't fit in the reply. The list is no longer than was asked for, and is in order, apart from a house ad.
- **A house ad displaces nothing.** It ends the list just when there's room and its advertiser is neither listed nor barred. The other ads, the status and the steps are what they'd be without it. A well-formed request is refused just when its house ad isn't in the catalog.
- **The allowance is kept.** The reported steps never pass it, and the search scores no ad that its remaining steps don't cover. It estimates no more keywords than its allowance, and looks up at most three times that number exactly. A list is marked `best_so_far` only if too few are left for the search's costliest move.
- **No stranger is answered.** A reply goes only to its request's sender, and only if that address is on loopback or in a network named by `--trust`. An address can be forged, though. The reply to a well-formed request has that request's id.

The compiler also checks that a reply is worked out from the request, the loaded catalog and the allowance alone.

### What is only tested
The first three of these are gaps in all that's proved above.
- **Reading and writing are only tested.** The proofs start from the catalog as it was loaded and the request as it was read, and end before the reply is written as JSON. So it's only tested that bad catalogs and requests are refused, and that a reply fits in a datagram.
- **What counts as a word is only tested.** So is dropping accents, and taking the case and white space out of a name. A phrase that the server split wrongly could get past an exclusion. The tests try every punctuation mark, symbol and emoji that Unicode lists.
- **It's only tested that a reply comes,** and that searches skip hopeless ads and finish. Nothing is proved about how long a request takes. A search that gave up at once, and reported its whole allowance as spent, would be caught only by the tests.
- It's only tested that the reported steps are the ones really taken, which ads a hurried list has, and that a restart changes neither.
- It's only tested that an ad's terms come with the most points first, and which of them are left for `other`.
- It's only tested how the server starts, stops and behaves under a flood, that finding a house ad is quick, and that an advertiser can't slow the start with keywords or ids whose hashes collide.

The tests mostly compare the server with a separate model that scores every ad, and byte for byte with the simple version in src/plain.

### What is checked as the server runs
The proofs rely on some facts about the loaded catalog, such as that the index's lists are in order and that no ad has a keyword twice. Those are checked at the start, and a failure stops the server. Arithmetic, positions in lists, and that no phrase has a zero byte are checked wherever they aren't proved. If such a check failed during a request, that request alone would get no reply.

## For callers
A request is one datagram of JSON, with `terms`, `passages` or both. It can have 60,000 bytes with `passages`, and 4096 without. A longer one is refused, and so is any field that isn't in this table.

| Field | Meaning |
|-|-|
| `terms` | The page's words and phrases, each with a weight from 0 to 1000. One of weight 0 counts only for exclusions |
| `passages` | The page's own text, as a list of `{"text": …, "weight": …}`, with weights as for terms. The list, or a text, may be empty |
| `count` | How many ads to list at most, from 1 to 10. The default is 3 |
| `allowance` | Optional. A number of steps, which counts if it's lower than the server's |
| `house` | Optional. An ad to fill a short list with, as in `{"advertiser":"quench","ad":"sport"}` |
| `id` | Optional. Text of up to 64 bytes, which comes back in the reply |

The reply is one datagram, so read it with a buffer of 64 KB. Its `status` is `complete`, `best_so_far`, or `refused` with a `reason`.

### Warnings for callers
- **Keep a deadline of your own.** The allowance limits steps and not time, and a reply can be lost, or late under a flood.
- **Send the whole text,** or any phrase that might be excluded whole. The server sees only what it's sent.
- **Don't send a batch at once from one socket.** Much of it can be dropped under `--max-wait`, with no notice, even by an idle server. Its requests are answered one at a time, and they all start waiting together. So send the next when a reply comes, use several sockets, or raise `--max-wait`.
- **Expect `best_so_far` for a long article** and a large catalog. An article has hundreds of keywords, so few ads can be ruled out unseen.

### How the list is made
- **Scores.** Each of an ad's keywords adds its weight on the page times the ad's, and the ad's `terms` shows those points, with the most first. A term gives its weight to the keyword that it equals whole, and is shown as the request spelled it. Case and punctuation don't matter. An ad with no points isn't listed, except as a house ad. There are no bids or budgets.
- **Passages.** A keyword has a place wherever its words stand whole and in a row, inside one passage, and places may overlap. It weighs the sum of the passage's weight at its three heaviest places on the page, up to 1000. If a term spells it too, only the heavier weight counts, and in a tie it's the term's. A keyword whose weight came from passages is shown in lower case, with one space between words.
- **Long lists of terms.** In a reply to a request with `passages`, an ad's `terms` object has at most 4096 bytes, and stops at the first term that doesn't fit. The ad's `other` then has the points of the rest, and is absent otherwise.
- **Order.** The higher score comes first, and in a tie, the ad that's earlier in the catalog. Each advertiser gets only its best ad.
- **House ads.** If the list has fewer ads than `count`, complete or not, the house ad goes at its end, whatever its score. It has its real score and `"house":true`, and needs no points or steps. The list stays short if the house ad's advertiser is already in it, or excluded a phrase that's on the page. The advertiser is found without regard to case or white space, and the id byte for byte. If either is unknown, the request is refused with a reason that says which, even if the list would be full.
- **Steps.** It takes a step to read an entry of the index, to look for one of an ad's keywords on the page, or to check an advertiser against one excludable phrase that the page has. Reading the request and writing the reply aren't counted. Finding phrases in passages is part of reading it, and is done in full at any allowance. The count is that of a search that reads one entry at a time, though the server reads them in bulk.

## For advertisers
Each advertiser is one line of the catalog:

    {"advertiser": "skyway", "excluded": ["plane crash"], "ads": [{"id": "boston", "keywords": {"boston": 80, "flights": 90}}]}

Weights are whole numbers from 1 to 1000. An ad has up to 1000 keywords, a phrase up to 32 words, and a name or an id up to 64 bytes. `excluded` may be left out. An ad whose `keywords` is `{}` can only appear as a house ad.

Two names that differ only in case or in white space, wherever it stands, are one advertiser, which can't be listed twice. Names that differ in punctuation or accents are distinct. Replies spell a name as the catalog does, and ads' ids are compared byte for byte.

### What an exclusion catches
A phrase's bare spelling is its words with their accents dropped, and nothing between them. An exclusion bars a page if its bare spelling is that of 1 to 32 whole words in a row, inside one term or passage. So "πόλεμος" bars "ΠΟΛΕΜΟΣ", "covid-19" bars "COVID19", "plane crash" bars "#PlaneCrash", and "wildfire" bars "wild fire risk". Part of a word is never enough, so "plane crash" doesn't bar "airplane crash", and a term or a passage is never joined to another.

Keywords are stricter about accents, and "cafe" earns nothing from "café".

### Warnings for advertisers
- **Some harmless pages are barred.** "u.s." bars "contact us". An apostrophe parts words too, so "sex" bars "the mayor's ex-wife".
- **Some spellings are missed,** and have to be excluded by themselves. They're word endings, such as "plane crashes" for "plane crash", Korean compounds, such as "교통사고" for "사고", and look-alike characters, such as "ⓒⓡⓐⓢⓗ" for "crash".
- **Prefixes and other scripts' digits are missed too.** "حرب" misses "الحرب", and "covid-19" misses "covid-١٩".
- **A keyword can earn inside a longer word in scripts without spaces,** such as Chinese, Japanese and Thai, where each character is a word. "京都" (Kyoto) earns from "東京都" (Tokyo).

### Signs
Punctuation, symbols and spaces part words. These rules hold too, in keywords, exclusions, terms and passages alike:
- **The Korean dot, bar and dash part words.** They're ㆍ (U+318D or U+119E), ㅣ (U+3163 or U+FFDC) and ㅡ (U+3161 or U+FFDA). So "사고" bars "사건ㆍ사고". An ordinary syllable is the same whether it comes whole or in parts.
- **No emoji joins the word beside it.** ℹ (U+2139) parts words, with or without U+FE0F. A keycap's digit, which is one followed by U+20E3 with or without U+FE0F between, is a word by itself. So "Top3️⃣" is "top 3", and "911" bars "9️⃣1️⃣1️⃣".
- **A lowered digit is the ordinary digit,** from U+2080 to U+2089, so "CO₂" is "co2". A raised digit parts words, since it's often a footnote.

### Accents
The accents that an exclusion drops are U+0300 to U+036F and Arabic's marks U+064B to U+065F, whether they come apart or as part of a letter, and Arabic's stretch U+0640. Other marks count, so "ガス" doesn't bar "カス".

## For whoever runs the server
The catalog is read once, at the start, so ads and exclusions change by a restart. If it has a bad line, such as an advertiser that's listed again, the server exits with code 1 and gives that line's number. It exits with code 2 for a bad option.

| Option | Default | Meaning |
|-|-|-|
| `--allowance STEPS` | 500000 | The most work that a request gets |
| `--max-wait TIME` | 50ms | A request that has waited longer for its turn is dropped, unless no other is waiting on its thread |
| `--trust NETWORK` | none | A network to answer besides loopback, such as `10.1.0.0/16`. It can be repeated |

A sender is answered only if it's `::1`, in 127.0.0.0/8, or in a network named by `--trust`. So a caller that uses this machine's network address still needs `--trust`. An IPv4 address and its `::ffff:` form are one sender, and no other IPv6 address stands for an IPv4 one.

- **Trust only your own networks.** Replies are larger than requests, and senders can be forged. A flood from a trusted sender can make replies seconds late, and take gigabytes of memory.
- **One large store can use up the allowance,** since each of its matching ads takes steps, even on a page that it excluded. That page then gets a `best_so_far` list that's short or empty, though other advertisers match. With ten keywords to an ad, the default gets past about 40,000 such ads. Raise `--allowance` for a larger store.

With a million ads, the server starts in under a second and takes about 150 MB, and a page of terms usually takes under a millisecond. [SPEED.md](SPEED.md) has the measurements, including those for articles, the slowest requests and floods.

## For programmers
[AGENTS.md](AGENTS.md) says where things are in the source, and [NOTES.md](NOTES.md) has the rules that must always hold, and the finer ones that this page leaves out.
