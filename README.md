# Best Ads Before the Deadline

A UDP server that picks the most relevant ads for a page, from its own text or a list of its terms. It reads an index of advertisers' keywords from the heaviest entries down, stops as soon as no unseen ad can win, and says whether it got that far within its allowance of work. It uses nothing about the reader.

## Try it

    stet build
    tmp/main --listen 127.0.0.1:9000 --catalog example/catalog.jsonl

Then, in bash:

    exec 3<>/dev/udp/127.0.0.1/9000
    printf '{"id":"p1","terms":{"Marathon":10,"boston":2,"rail strike":0}}' >&3
    dd bs=65535 count=1 status=none <&3

The reply is one line, which is wrapped here. Skyway's ad for Boston is missing because Skyway excludes "strike".

    {"status":"complete","id":"p1","ads":[
      {"advertiser":"stride","ad":"racer","score":600,"terms":{"Marathon":600}},
      {"advertiser":"quench","ad":"sport","score":500,"terms":{"Marathon":500}}],"steps":12}

Or send the page's own text, and the server finds the keywords in it:

    printf '%s' '{"count":2,"passages":[{"text":"Best Running-Shoes for Boston","weight":10},
      {"text":"The Boston marathon is hard on running shoes.","weight":2}]}' | dd bs=65535 iflag=fullblock status=none >&3
    dd bs=65535 count=1 status=none <&3

"running shoes" is in the headline and the body, so it weighs 12 on the page, and Stride gives it 90. The first `dd` keeps the request in one datagram.

    {"status":"complete","ads":[
      {"advertiser":"stride","ad":"racer","score":1200,"terms":{"running shoes":1080,"marathon":120}},
      {"advertiser":"skyway","ad":"boston","score":960,"terms":{"boston":960}}],"steps":9}

To fill a slot that would be empty, name one of the catalog's ads as the house ad:

    printf '{"terms":{"hiking":2},"house":{"advertiser":"quench","ad":"sport"}}' >&3
    dd bs=65535 count=1 status=none <&3

Only one ad matches, so the house ad follows it.

    {"status":"complete","ads":[
      {"advertiser":"stride","ad":"trail","score":160,"terms":{"hiking":160}},
      {"advertiser":"quench","ad":"sport","score":0,"terms":{},"house":true}],"steps":3}

| Option | Default | Meaning |
|-|-|-|
| `--allowance STEPS` | 500000 | The most work that a request gets |
| `--max-wait TIME` | 50ms | A request that has waited longer for its turn is dropped, unless no other is waiting on its thread |
| `--trust NETWORK` | none | A network to answer besides loopback, such as `10.1.0.0/16`. It can be repeated. Replies are larger than requests and senders can be forged, so name only your own |

A sender is answered only if it's `::1`, in 127.0.0.0/8, or in a network named by `--trust`. So a caller that uses this machine's network address still needs `--trust`. An IPv4 address and its `::ffff:` form are one sender, and no other IPv6 address stands for an IPv4 one.

## The catalog
Each line is one advertiser. It's read once, at the start, so ads and exclusions change by a restart.

    {"advertiser": "skyway", "excluded": ["plane crash"], "ads": [{"id": "boston", "keywords": {"boston": 80, "flights": 90}}]}

Weights are whole numbers from 1 to 1000. An ad has up to 1000 keywords, a phrase up to 32 words, and a name or an id up to 64 bytes. `excluded` may be left out. An ad whose `keywords` is `{}` can only appear as a house ad.

Two names that differ only in case or in white space, wherever it stands, are one advertiser listed twice. The server then doesn't start: it exits with code 1, and gives the later line's number. Names that differ in punctuation or accents are distinct. Replies spell a name as the catalog does, and ads' ids are compared byte for byte.

## Requests and replies
A request is one datagram of JSON, with `terms`, `passages` or both. It can have 60,000 bytes with `passages`, and 4096 without. A longer one is refused, and so is any other field.

| Field | Meaning |
|-|-|
| `terms` | The page's words and phrases, each with a weight from 0 to 1000. One of weight 0 counts only for exclusions |
| `passages` | The page's own text, as a list of `{"text": …, "weight": …}`, with weights as for terms. The list, or a text, may be empty |
| `count` | How many ads to list at most, from 1 to 10. The default is 3 |
| `allowance` | Optional. A number of steps, which counts if it's lower than the server's |
| `house` | Optional. An ad to fill a short list with, as `{"advertiser": …, "ad": …}` |
| `id` | Optional. Text of up to 64 bytes, which comes back in the reply |

The reply is one datagram, so read it with a buffer of 64 KB. Its `status` is `complete`, `best_so_far`, or `refused` with a `reason`. Keep a deadline of your own, since the allowance limits steps and not time, and a reply can be lost, or late under a flood.

Much of a batch that's sent at once from one socket can be dropped under `--max-wait`, with no notice, even by an idle server. Its requests are answered one at a time, and they all start waiting together. So send the next when a reply comes, use several sockets, or raise `--max-wait`.

- **Scores.** Each of an ad's keywords adds its weight on the page times the ad's, and the ad's `terms` shows those points. A term gives its weight to the keyword that it equals whole. Case and punctuation don't matter. An ad with no points isn't listed, except as a house ad. There are no bids or budgets.
- **Passages.** A keyword has a place wherever its words stand whole and in a row, inside one passage, and places may overlap. It weighs the sum of the passage's weight at its three heaviest places on the page, up to 1000. If a term spells it too, only the heavier weight counts, and in a tie it's the term's. A keyword whose weight came from passages is shown in lower case, with one space between words.
- **Long lists of terms.** In a reply to a request with `passages`, an ad's `terms` object has at most 4096 bytes. Terms go in with the most points first, and stop at the first that doesn't fit. The ad's `other` then has the points of the rest, and is absent otherwise.
- **Order.** The higher score comes first, and in a tie, the ad that's earlier in the catalog. Each advertiser gets only its best ad.
- **Exclusions.** An advertiser is left out if a phrase that it excluded stands anywhere inside one of the terms or passages, as the next section says. The server sees only what it's sent, so send the whole text, or any phrase that might be excluded whole.
- **House ads.** If the list has fewer ads than `count`, complete or not, the house ad goes at its end, once, with its real score and `"house":true`. It needs no points and takes no steps, and the rest of the reply is what it would be without it. The list stays short if the house ad's advertiser is already in it, or excluded a phrase that's on the page. The advertiser is found without regard to case or white space, and the id byte for byte. If either is unknown, the request is refused with a reason that says which, even if the list would be full.
- **Steps.** It takes a step to read an entry of the index, to look for one of an ad's keywords on the page, or to check an advertiser against one excludable phrase that the page has. Reading the request and writing the reply aren't counted. Finding phrases in passages is part of reading it, and is done in full at any allowance. The count is that of a search that reads one entry at a time, though the server reads them in bulk.

## Signs
Punctuation, symbols and spaces part words. These rules hold too, in keywords, exclusions, terms and passages alike:
- **The Korean dot, bar and dash part words.** They're ㆍ (U+318D or U+119E), ㅣ (U+3163 or U+FFDC) and ㅡ (U+3161 or U+FFDA). So "사고" bars "사건ㆍ사고". An ordinary syllable is the same whether it comes whole or in parts.
- **No emoji joins the word beside it.** ℹ (U+2139) parts words, with or without U+FE0F. A keycap's digit, which is one followed by U+20E3 with or without U+FE0F between, is a word by itself. So "Top3️⃣" is "top 3", and "911" bars "9️⃣1️⃣1️⃣".
- **A lowered digit is the ordinary digit,** from U+2080 to U+2089, so "CO₂" is "co2". A raised digit parts words, since it's often a footnote.

## What an exclusion catches
A phrase's bare spelling is its words with their accents dropped, and nothing between them. An exclusion bars a page if its bare spelling is that of 1 to 32 whole words in a row, inside one term or passage. So "πόλεμος" bars "ΠΟΛΕΜΟΣ", "covid-19" bars "COVID19", "plane crash" bars "#PlaneCrash", and "wildfire" bars "wild fire risk". Part of a word is never enough, so "plane crash" doesn't bar "airplane crash", and a term or a passage is never joined to another.

The accents are U+0300 to U+036F and Arabic's marks U+064B to U+065F, whether they come apart or as part of a letter, and Arabic's stretch U+0640. Other marks count, so "ガス" doesn't bar "カス". Keywords are stricter, and "cafe" earns nothing from "café".

Advertisers should know these limits:
- **Some harmless pages are barred.** "u.s." bars "contact us". An apostrophe parts words too, so "sex" bars "the mayor's ex-wife".
- **Some spellings are missed,** and have to be excluded by themselves. They're word endings, such as "plane crashes" for "plane crash", Korean compounds, such as "교통사고" for "사고", and look-alike characters, such as "ⓒⓡⓐⓢⓗ" for "crash".
- **So are prefixes, and other scripts' digits.** "حرب" misses "الحرب", and "covid-19" misses "covid-١٩".
- **A keyword can earn inside a longer word in scripts without spaces,** such as Chinese, Japanese and Thai, where each character is a word. "京都" (Kyoto) earns from "東京都" (Tokyo).

## Speed
SPEED.md has the measurements.

## What's proved, and what's tested
The proofs are of the code that the server runs. src/rules.stet states the rules for a list, with no index or search in them. Three gaps apply to all that's proved:
- **Reading and writing are only tested.** The proofs start from the catalog as it was loaded and the request as it was read, and end before the reply is written as JSON.
- **What counts as a word is only tested.** So is dropping accents, and taking the case and white space out of a name. The proofs use the server's own code for these, so a phrase that it splits wrongly can get past an exclusion. The rules under "Signs" are among these. Their tests try every punctuation mark, symbol and emoji that Unicode lists.
- **It isn't proved that a reply comes,** or that one is ever marked complete. A search that gave up at once, and reported its whole allowance as spent, would be caught only by the tests.

### Proved of every list
- **Complete lists.** Apart from a house ad, a list marked complete is the one that scoring every ad gives, ties included. That covers finding and weighing the keywords in passages.
- **Exclusions.** An advertiser is never listed on a page that one of its exclusions bars, as "What an exclusion catches" defines that, even in a hurried reply or as a house ad. An exclusion always bars a page that has the same words in a row, in one term or passage.
- **No repeats.** No advertiser is listed twice, even with a house ad, or under names that differ only in case or white space.
- **Order and length.** A list is in order, apart from a house ad, and is no longer than was asked for.
- **Scores.** Each ad has its own advertiser, id and real score. Its terms are its own keywords, with their real points, spelled as the term that gave the weight, or as plain words if passages did. They and `other` add up to the score, and only a request with passages can get an `other`.
- **House ads.** The house ad ends the list just when there's room and its advertiser is neither listed nor barred. No other ad is marked as one. The other ads and their scores, the status and the steps are what they'd be without `house`.
- **Steps.** The reported steps never pass the request's allowance, or the server's. A list is marked `best_so_far` only if they leave too few for the costliest move, which is to read an entry, score the largest ad, or check an advertiser.
- **Delivery.** The reply has its request's id, and goes only to that request's sender.

It's also proved that a well-formed request is refused just when its house ad isn't in the catalog. The refusal has the request's id, and says whether the advertiser or the ad is unknown.

It's proved that no reply, not even a refusal, goes to a sender that's neither on loopback nor in a network named by `--trust`. That goes by the address in the datagram, which can be forged. That the others are answered is only tested.

The compiler checks that a reply is worked out from the request, the loaded catalog and the allowance alone.

### Proved of the work that a search really does
- It scores no ad that its remaining steps don't cover. In all, it estimates no more keywords than its allowance, and looks up at most three times that number exactly. Reading the request, finding the listed ads' terms and adding a house ad are extra.
- It reads the index in batches. A batch has one entry, or no more than there are steps left, and its checks of exclusions cost at most three times the steps left.

A batch may be split and tried again. There's no proved limit on that, or on the work of putting ties in order. So there's no proof of how long a search takes, or that it ends.

### Checked as the server runs
The proofs rely on these, which are checked at the start, and stop the server if they fail:
- Each list of the index is in order. That it has every ad with its keyword is proved.
- No keyword has over 32 words.
- No ad has a keyword twice or has too many, and the advertisers and each one's exclusions are in order.
- No phrase has a zero byte in it, once it's been split into words.

A request's phrases are checked for zero bytes too, and arithmetic and positions in lists are checked wherever they aren't proved safe. A check that failed during a request would end only that request, which would get no reply.

### Only tested
Besides the three gaps above, these are only tested. The tests mostly compare the server with a separate model that scores every ad, and with the simple version in src/plain, which has proofs of its own.
- That bad catalogs, and malformed or oversized requests, are refused.
- That an ad's terms come with the most points first, which of them are left for `other`, and that the reply fits in a datagram.
- That the reported steps are the ones really taken, and which ads a hurried list has. Replies are the simple version's, byte for byte, at any allowance.
- That a restart changes neither the steps nor a hurried list, though each start lays the catalog out differently.
- That searches skip hopeless ads, and that finding a house ad is quick.
- That an advertiser can't slow the start by choosing keywords or ids whose hashes collide.
- That the server answers the senders it trusts, what it drops under overload, how late its replies are under a flood from 200 callers, and how it starts and stops.
