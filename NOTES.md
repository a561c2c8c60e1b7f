# Notes

## Open questions
These were decided without the owner.
- **Should articles get a larger allowance, or cheaper checks of exclusions?** At the default, none of the articles in README.md gets a complete list, and 55% get the right one. At 2,000,000 steps 98% do, in 14 ms. A check takes a step for each excludable phrase on the page, and an article has hundreds. The ticket changes neither rule, so both are left as they are.
- **Is a flood of the slowest requests with passages acceptable?** The owner accepted replies that were 0.8 s late. With passages, and a catalog made to be slow, one request takes 1 s, and a flood of them makes replies 13 s late and takes 4.3 GB. A limit on a page's keywords would help, but the ticket gives none, and has phrases found in full.
- **What if a term and a passage's keyword would be shown by the same text, and are different keywords?** It takes odd text, such as an i with two dots above it, which loses one dot each time that its words are found. An object can't have one name twice, so the later of the two counts as not fitting, and it and the rest go in `other`.

## Rules that must always hold
1. A reply marked complete is the list that scoring every ad would give, with ties broken the same way. With passages, it has the ads and scores that I'd get by finding every keyword in them myself.
2. My ad never appears on a page that has a phrase I excluded, with or without its accents or the breaks between its words, anywhere in a term or a passage, however long the page or hurried the reply. Every page that has its words just as I wrote them is among those.
3. No advertiser appears twice in one list, even under names that differ only in case or white space.
4. Every score is the ad's real score, even in a hurried reply, and the terms shown and `other` add up to it.
5. A search never takes more steps than it was allowed, and never scores an ad that its remaining steps don't cover. It may go over an entry of the index more than once to find where it has to stop, and that's one step. It may try a stretch's exclusions more than once too, but starts no round of checks that its remaining steps don't cover.
6. A reply depends on the request and the catalog alone, and on nothing about the reader. So `steps` and hurried lists never change between starts of one version, though they may between versions.
7. Every reply fits in one datagram, and a passage's text is never cut short.
8. Passages change nothing for a request that has none: it gets the same reply as before they came, about as fast.

## Other rules
- A word is a run of letters and digits, so "C++" is the word "c". A mark is part of a word if it's on a letter or a digit. Invisible characters aren't, except that a zero-width space ends a word. In Chinese, Japanese, Thai, Lao, Khmer and Burmese, each character is a word, so a phrase can have only 32 of them.
- Turkish i and ı are one letter, so "YANGIN" matches "yangın", and "kır" matches "kir". Names share it, so "Kır" and "Kir" can't both be listed.
- The Greek iota that's written under a letter is the letter ι, and not an accent. So "τραγῳδία" bars "ΤΡΑΓΩΙΔΙΑ", and not "ΤΡΑΓΩΔΙΑ".
- If an ad or a request spells one phrase in two ways, only the heavier counts. The very same spelling twice is refused.
- A request's term that has no words matches nothing. In the catalog, such a keyword or exclusion is an error, and so is an exclusion whose bare spelling is empty.
- An advertiser may have several exclusions with one bare spelling. On a page they're one phrase, which takes one step to check.
- A word that's nothing but Arabic's stretch adds nothing to a bare spelling, but is one of the 32 words in a row.
- One bad line in the catalog stops the server from starting, with exit code 1 and the line's number. So does an unknown field, an advertiser that's listed twice, or an ad's id that's used twice by one advertiser.
- In a name, white space is what Unicode calls that, so a no-break space is and a zero-width space isn't. An accented letter is the same whether it comes whole or in parts, and "Straße" is "STRASSE". A full-width letter isn't the ordinary one.
- A catalog that's empty, or cut short at the end of a line, is served as it is. The line that the server prints as it starts has the number of ads.
- An ad's terms are listed with the most points first, and in a tie, in the order of the ad's keywords. One whose weight came from a term is spelled as the request spelled it.
- An empty list of passages counts as having `passages`, both for the request's size and for the reply's. A null in place of `terms` or `passages` is refused.
- A request with neither `terms` nor `passages` is told that `terms` is needed. One that isn't JSON gets the higher limit on its size if it has `"passages"` anywhere, which only changes the reason for its refusal.
- The 4,096 bytes of an ad's `terms` take in its braces, quotes and escapes. If the first term doesn't fit, `terms` is empty, and `other` is the whole score.
- A datagram gets no reply if it doesn't begin as a JSON object does, or if it begins as a reply does.
- Requests and their senders aren't logged or saved.
- SIGTERM stops the server at once, and requests that are still waiting get no reply.
