# Notes

## Rules that must always hold
1. Apart from a house ad, a reply marked complete is the list that scoring every ad would give, with ties broken the same way. With passages, it has the ads and scores that I'd get by finding every keyword in them myself.
2. My ad never appears on a page that has a phrase I excluded, with or without its accents or the breaks between its words, anywhere in a term or a passage, whatever emoji or punctuation stands before or after it, however long the page or hurried the reply, and even as a house ad. Every page that has its words just as I wrote them is among those.
3. No advertiser appears twice in one list, even with a house ad, or under names that differ only in case or white space.
4. Every score is the ad's real score, even in a hurried reply or for a house ad, and the terms shown and `other` add up to it.
5. A search never takes more steps than it was allowed, and never scores an ad that its remaining steps don't cover. It may go over an entry of the index more than once to find where it has to stop, and that's one step. It may try a stretch's exclusions more than once too, but starts no round of checks that its remaining steps don't cover.
6. A reply depends on the request and the catalog alone, and on nothing about the reader. So `steps` and hurried lists never change between starts of one version, though they may between versions.
7. Every reply fits in one datagram, and a passage's text is never cut short.
8. A house ad never displaces an ad. The other ads, the status and the steps are just what they'd be without `house`.
9. The signs that README.md lists under "Signs" are read alike in keywords, exclusions, terms and passages, and not in names or ids.
10. No sender is answered unless it's on loopback or in a network that I named.

## Other rules
These are the ones that neither SPEC.md nor README.md gives.

### Words
- A word is a run of letters and digits, so "C++" is the word "c". A mark is part of a word if it's on a letter or a digit. Invisible characters aren't, except that a zero-width space ends a word. In Chinese, Japanese, Thai, Lao, Khmer and Burmese, each character is a word, so a phrase can have only 32 of them.
- The bar ㅣ always parts words, even in a syllable that's typed as separate letters, so "시위" doesn't bar "ㅅㅣㅇㅟ". So does the dot, even in an old syllable that has it as a vowel. A syllable's parts are the ones that Unicode splits it into, such as U+1109 U+1175.
- A keycap's digit may be lowered or of any script, and any invisible character but a zero-width space may stand between it and U+20E3. With U+FE0F alone, a digit is an ordinary one.
- Turkish i and ı are one letter, in phrases and in names. So "YANGIN" matches "yangın", "kır" matches "kir", and the advertisers "Kır" and "Kir" can't both be listed.
- The Greek iota that's written under a letter is the letter ι, and not an accent. So "τραγῳδία" bars "ΤΡΑΓΩΙΔΙΑ", and not "ΤΡΑΓΩΔΙΑ".
- A word that's nothing but Arabic's stretch adds nothing to a bare spelling, but is one of the 32 words in a row.
- Two spellings of one phrase count once. In an ad or a request it's the heavier that counts, and the very same spelling twice is refused. An advertiser may have several exclusions with one bare spelling, and on a page they take one step to check.

### The catalog
- A line is bad, and so stops the server from starting, if it has an unknown field, uses an ad's id twice, has a keyword or an exclusion with no words, even a sign such as "ㅡㅡ" or "ℹ️", or has an exclusion whose bare spelling is empty.
- A catalog that's empty, or cut short at the end of a line, is served as it is. The line that the server prints as it starts has the number of ads.
- In a name, white space is what Unicode calls that, so a no-break space is and a zero-width space isn't. An accented letter is the same whether it comes whole or in parts, and "Straße" is "STRASSE". A full-width letter isn't the ordinary one.

### Requests
- A datagram gets no reply if it doesn't begin as a JSON object does, or if it begins as a reply does.
- A term that has no words matches nothing.
- An empty list of passages counts as having `passages`, both for the request's size and for the reply's. A datagram that isn't JSON gets the higher limit on its size if it has `"passages"` anywhere, which only changes the reason for its refusal.
- A null in place of `terms` or `passages` is refused, and a request with neither is told that `terms` is needed.
- The refusal of an unknown field offers any field that's like it, as in "Did you mean house?", whichever others the request has.
- The advertiser in `house` may be written with more than 64 bytes, since white space doesn't count. A request that has another fault is refused for that, before its `house` is looked for in the catalog.

### Replies
- An ad's terms that have the same points are listed in the order of the ad's keywords.
- The 4,096 bytes of an ad's `terms` take in its braces, quotes and escapes. If the first term doesn't fit, `terms` is empty, and `other` is the whole score. In very odd text, a term and a different keyword from a passage can be shown by the same name, and the later of the two counts as not fitting.
- If the search finds the house ad itself, it's listed as any other ad is, with no `house` field.

### Running the server
- `--trust ::/0` takes in no IPv4 sender, even in its `::ffff:` form. That needs an IPv4 network, or one that's written in that form.
- Requests and their senders aren't logged or saved.
- SIGTERM stops the server at once, and requests that are still waiting get no reply.
