# Reviews

## 2027-01-09, of commit f43673f
Both bugs were seen in the built server, with example/catalog.jsonl. There, Skyway excludes "plane crash".

### Bugs
**1. An excluded phrase is missed if the emoji ℹ️ touches it.** That emoji is U+2139 U+FE0F.

    {"passages":[{"text":"ℹ️Plane crash near Boston","weight":1}]}

- **Right answer:** no ads. The page has the phrase just as Skyway wrote it, so SPEC.md and rule 2 of NOTES.md keep Skyway off it. The same headline with ⚠️, or with a space after ℹ️, gets no ads.
- **What it did:** `{"status":"complete","ads":[{"advertiser":"skyway","ad":"boston","score":80,"terms":{"boston":80}}],"steps":3}`.
- Skyway is also listed on "Boston plane crashℹ️", and on "Boston plane crash3️⃣ dead", whose emoji is 3 U+FE0F U+20E3. It's shown as a house ad with `"terms":{"ℹ️Plane crash":0}`. Keywords are missed in the same way: "ℹ️Boston" earns nothing, and "⚠️Boston" earns 80.

**2. One kind of refusal without `house` has changed its wording.** This is very minor, and the last ticket's closing note foresaw it.

    {"terms":{"house":1},"mouse":1,"terms":{}}

- **Right answer:** by rule 10, the reason that commit 31cf264 gives, which is `"mouse": line 1: the name at column 22 isn't allowed here`.
- **What it did:** it gave `"mouse": line 1: mouse isn't allowed here. Did you mean house?`.

### For the owner to decide
Each of these follows from README.md or NOTES.md, but could hurt a user. I tried them all.
- **A catalog that's cut short at the end of a line is served.** The example's first line alone starts with "2 ads" and no warning, and the other advertisers are gone.
- **One large store crowds out the rest.** With 50,000 matching ads of ten keywords, the default allowance lists only the store, and on a page that it excluded, nobody. A small advertiser that matched was left out both times. The replies do say `best_so_far`.
- **Exclusions miss some everyday spellings.** As README.md warns, "plane crash" misses "plane crashes", "사고" misses "사고가 났다" and "교통사고", and "crash" misses "ⓒⓡⓐⓢⓗ". Its list doesn't have prefixes: "حرب" (war) misses "الحرب" (the war), and "מלחמה" misses "המלחמה". Nor would an advertiser guess that "boeing" misses "Boeingʼs" if the apostrophe is U+02BC, or that "lodz" misses "Łódź".
- **Exclusions bar some harmless pages.** "u.s." bars "contact us", and in Vietnamese "bão" (storm) bars "báo" (newspaper).
- **A lowered digit is dropped from a phrase.** So the exclusion "CO₂" bars "Smith & Co" and misses "CO2", and "co2" misses "CO₂".

### What I tried, and found nothing wrong with
- **Lists.** A separate Python model that scores every ad agreed on 38,000 pages, over 955 random catalogs with many ties, mixed scripts and odd JSON layouts. Each page was sent again at four allowances, with a house ad and without.
- **Text.** Every symbol, punctuation mark and space of Unicode 14 on both sides of an excluded phrase, and passages of 28,000 combining marks.
- **Requests.** About 35 malformed or oversized ones, and README.md's examples. The largest reply that I could get has 61,453 bytes, which fits.
- **Catalogs.** Empty, cut inside a line, doubled, in the wrong encoding, reached through a link, and replaced or rewritten during the start.
- **Callers.** Sixteen at once, bursts, callers that leave before their reply, and a second server on the same port, which doesn't start.
- **Time.** Fifteen catalogs of 500,000 ads, made to tie or to prune badly. The slowest reply took 47 ms at the default allowance, and 153 ms with no real limit.

I didn't try a sender on another machine, or the floods that README.md measures.

## 2027-01-09, a second review, of commit 9083358
The code hasn't changed since the review above, so its findings stand. This one looked where that one didn't.

### Bugs
Bugs 3 and 5 were seen in the real `main` on the simulated network of src/main.tests, and not on a real one. Bugs 4 and 6 were seen in the built server.

**3. Some IPv6 strangers are answered with no `--trust`.** Start with `--listen [::]:8090`, and send `{"terms":{}}` to `::1` from a socket that's bound to `2002:7f00:1::1`, or to `64:ff9b::7f00:1`.

- **Right answer:** no reply, which is what `2001:db8::1` gets. README.md says that only this machine and the networks named by `--trust` are answered, and these are neither.
- **What it did:** `{"status":"complete","ads":[],"steps":0}`.
- A stranger would have to forge such an address, and reach a server that listens on IPv6. They shouldn't get the reply, but they'd get the server's work. README.md says that only trusted senders can make its floods, and the owner accepted the one that takes 13 s and 4.3 GB on that ground.

**4. An excluded Korean word is missed next to the dot ㆍ.** That's U+318D, which Korean laws and news put between the words of a list. Unicode calls it a letter, as it does the ℹ of bug 1, so a cure for emoji alone would leave this. The catalog's advertiser excludes "accident", and the page says "Seoul incidents and accidents".

    {"advertiser":"air","excluded":["사고"],"ads":[{"id":"a","keywords":{"서울":80}}]}
    {"passages":[{"text":"서울 사건ㆍ사고","weight":1}]}

- **Right answer:** no ads, by SPEC.md and rule 2. The word stands whole, with no ending and in no compound. With the dot U+00B7, "서울 사건·사고" gets no ads.
- **What it did:** `{"status":"complete","ads":[{"advertiser":"air","ad":"a","score":80,"terms":{"서울":80}}],"steps":2}`.
- The ad is shown as a house ad too. The headline bar ㅣ (U+3163), as in "서울 속보ㅣ사고", also hides the word. Keywords are missed in the same way: "서울ㆍ부산" earns nothing, and "서울·부산" earns 80.

**5. A caller on this machine is ignored if it uses the machine's own network address.** On the machine 10.0.0.1, start with `--listen 10.0.0.1:8090`, and send `{"terms":{}}` there from the same machine.

- **Right answer:** `{"status":"complete","ads":[],"steps":0}`. README.md and `--help` say that `--trust` is for a network "besides this machine".
- **What it did:** no reply. It's minor, since it errs on the safe side, but a local health check would take the server for dead.

**6. A refusal without `passages` has changed its wording.** This is bug 2's twin, and as minor. The request is `{"terms":{},"messages":0}`.

- **Right answer:** by rule 8, the reason that commit 539078e gives, which is `"messages": line 1: the name at column 13 isn't allowed here`.
- **What it did:** it gave `"messages": line 1: messages isn't allowed here. Did you mean passages?`.

### For the owner to decide
Each of these follows from README.md or NOTES.md, but could hurt a user. I tried them all.
- **An English apostrophe makes common exclusions bar harmless pages.** "sex" bars "The mayor's ex-wife", "slaughter" bars "A child's laughter", "stab" bars "the browser's tab", and "hell" bars "He'll be back".
- **More everyday spellings are missed.** "كوفيد-19" misses "كوفيد-١٩" with Arabic digits, Persian "کرونا" misses "كرونا" with the Arabic kaf, and "chết đuối" misses "chet duoi". Armenian "երևան" misses its usual capitals, "ԵՐԵՎԱՆ". "plane crash" is missed if only an invisible character, such as U+200E, parts it from the next word.
- **Keywords earn points from unrelated words.** "京都" (Kyoto) scores on "東京都" (Tokyo), Thai "ยา" (medicine) on "ยาว" (long), "C#" on "vitamin C", and "don" on "don't".
- **One advertiser's ordinary phrase can stop the server from starting.** The Thai keyword "ประกันอุบัติเหตุส่วนบุคคลราคาประหยัด" (cheap personal accident insurance) counts as over 32 words, and the exclusion "🔫" as none.
- **One caller's batch is mostly dropped, with no notice.** Of 50 articles sent at once from one socket to an idle server with 300,000 ads, 21 were answered. Of 20, all were.

### What I tried, and found nothing wrong with
- **Large catalogs.** A new Python model agreed on 3,060 pages with house ads, over 51 catalogs of 8,191 to 140,000 ads and up to 40 MB. Their sizes sat on the edges of the index's batches and buckets. They had lines longer than a piece of the file, blank lines, CRLF and byte-order marks. A bad line's number was always right.
- **Restarts.** Those catalogs' hurried replies were the same, byte for byte, after a restart on one core, and for a third of them, from a pipe. An allowance of just a complete reply's steps gave that same reply.
- **Rule 8.** 6,000 good requests got the same bytes as from a build of commit 539078e, as fast. I also compared 20,000 random and mostly malformed ones, which found bug 6.
- **Floods.** Four floods of articles from 200 callers, at eight times what the server could answer. Every reply was right, memory went back to where it began, and SIGTERM stopped the last flood's server in 30 ms.
- **Starting.** Odd values of each option, `::1`, a low limit on open files, and one advertiser's line of 200 MB. The slowest start took 7.6 s, for 10,000 ads of 1,000 keywords each.

I didn't try a real second machine, or the flood of slowest requests.
