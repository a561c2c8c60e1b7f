# Reviews

## 2027-01-09, of commit f43673f
Both bugs were seen in the built server, with example/catalog.jsonl. There, Skyway excludes "plane crash".

### Bugs
**1. An excluded phrase is missed if the emoji ℹ️ touches it.** That emoji is U+2139 U+FE0F.

    {"passages":[{"text":"ℹ️Plane crash near Boston","weight":1}]}

- **Right answer:** no ads. The page has the phrase just as Skyway wrote it, so SPEC.md and rule 2 of NOTES.md keep Skyway off it. The same headline with ⚠️, or with a space after ℹ️, gets no ads.
- **What it did:** `{"status":"complete","ads":[{"advertiser":"skyway","ad":"boston","score":80,"terms":{"boston":80}}],"steps":3}`.
- Skyway is also listed on "Boston plane crashℹ️", and on "Boston plane crash3️⃣ dead", whose emoji is 3 U+FE0F U+20E3. It's shown as a house ad with `"terms":{"ℹ️Plane crash":0}`. Keywords are missed in the same way: "ℹ️Boston" earns nothing, and "⚠️Boston" earns 80.

**2. One kind of refusal without `house` has changed its wording.** This is very minor, and the last ticket's closing note foresaw it.

    {"terms":{"house":1},"mouse":1,"terms":{}}

- **Right answer:** by rule 10, the reason that commit 31cf264 gives, which is `"mouse": line 1: the name at column 22 isn't allowed here`.
- **What it did:** it gave `"mouse": line 1: mouse isn't allowed here. Did you mean house?`.

### For the owner to decide
Each of these follows from README.md or NOTES.md, but could hurt a user. I tried them all.
- **A catalog that's cut short at the end of a line is served.** The example's first line alone starts with "2 ads" and no warning, and the other advertisers are gone.
- **One large store crowds out the rest.** With 50,000 matching ads of ten keywords, the default allowance lists only the store, and on a page that it excluded, nobody. A small advertiser that matched was left out both times. The replies do say `best_so_far`.
- **Exclusions miss some everyday spellings.** As README.md warns, "plane crash" misses "plane crashes", "사고" misses "사고가 났다" and "교통사고", and "crash" misses "ⓒⓡⓐⓢⓗ". Its list doesn't have prefixes: "حرب" (war) misses "الحرب" (the war), and "מלחמה" misses "המלחמה". Nor would an advertiser guess that "boeing" misses "Boeingʼs" if the apostrophe is U+02BC, or that "lodz" misses "Łódź".
- **Exclusions bar some harmless pages.** "u.s." bars "contact us", and in Vietnamese "bão" (storm) bars "báo" (newspaper).
- **A lowered digit is dropped from a phrase.** So the exclusion "CO₂" bars "Smith & Co" and misses "CO2", and "co2" misses "CO₂".

### What I tried, and found nothing wrong with
- **Lists.** A separate Python model that scores every ad agreed on 38,000 pages, over 955 random catalogs with many ties, mixed scripts and odd JSON layouts. Each page was sent again at four allowances, with a house ad and without.
- **Text.** Every symbol, punctuation mark and space of Unicode 14 on both sides of an excluded phrase, and passages of 28,000 combining marks.
- **Requests.** About 35 malformed or oversized ones, and README.md's examples. The largest reply that I could get has 61,453 bytes, which fits.
- **Catalogs.** Empty, cut inside a line, doubled, in the wrong encoding, reached through a link, and replaced or rewritten during the start.
- **Callers.** Sixteen at once, bursts, callers that leave before their reply, and a second server on the same port, which doesn't start.
- **Time.** Fifteen catalogs of 500,000 ads, made to tie or to prune badly. The slowest reply took 47 ms at the default allowance, and 153 ms with no real limit.

I didn't try a sender on another machine, or the floods that README.md measures.
