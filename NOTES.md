# Notes

## Open questions
SPEC.md is a brief, so these were decided without the owner.
- **What is the allowance counted in?** Steps of work, and not time. The same request then always gets the same reply, on any machine. README.md says what a step is, and how long they take.
- **Must `steps` and hurried lists stay the same from one version to the next?** They were kept, byte for byte, when the server was tuned. That ties it to the order in which src/plain reads the index. A server that was free to read and count in another way could be faster.
- **Is the Greek iota that's written under a letter an accent?** It's U+0345, so it's in the accents' range. But ignoring case makes it the letter ι as the words are found, before accents are dropped. So "τραγῳδία" bars "ΤΡΑΓΩΙΔΙΑ", and not "ΤΡΑΓΩΔΙΑ". Dropping it would let ads onto the first of those, which it has always barred.
- **Are Turkish i and ı one letter?** Yes, since "YANGIN" has to match "yangın", and "RAIN" has to match "rain". So "kır" also matches "kir". To tell them apart, requests and catalogs would have to name their language.
- **What makes an ad relevant?** Only the weights of the terms that equal its keywords. There are no bids and no budgets.
- **How do ads change?** By restarting the server with a new catalog. A new exclusion doesn't apply until then.
- **Who wins a tie?** The ad that comes first in the catalog.
- **Do names share the one Turkish i?** Yes, since "Yıldız" and "YILDIZ" differ only in case. So "Kır" and "Kir" are one advertiser too, and can't both be listed.
- **How late may a reply be under a flood?** A request's wait is counted from when the server takes it from its socket, so a reply can come later than `--max-wait` by about the time that one core takes for sixteen requests. With the defaults, replies took about 60 ms. With a large allowance and requests of 11 ms, they took 200 ms. Callers need a deadline of their own. Fewer threads would cut that, and leave cores idle when there are few callers.
- **How much memory may waiting requests take?** Each thread holds up to 4096, of any size, and there are sixteen threads for each core. A flood of 60 KB datagrams from this machine took 0.6 GB with the defaults, and 2.4 GB with `--max-wait 1s`. Only trusted senders can do that. A limit in bytes would leave more requests in the system's buffer, where their wait isn't counted.

## Rules that must always hold
1. A reply marked complete is the list that scoring every ad would give, with ties broken the same way.
2. My ad never appears on a page that has a phrase I excluded, with or without its accents or the breaks between its words, even in a hurried reply. Every page that has its words just as I wrote them is among those.
3. No advertiser appears twice in one list, even under names that differ only in case or white space.
4. Every score is the ad's real score, even in a hurried reply, and the terms shown add up to it.
5. A search never takes more steps than it was allowed, and never scores an ad that its remaining steps don't cover. It may go over an entry of the index more than once to find where it has to stop, and that's one step. It may try a stretch's exclusions more than once too, but starts no round of checks that its remaining steps don't cover.
6. A reply depends on the request and the catalog alone, and on nothing about the reader.

## Other rules
- A word is a run of letters and digits, so "C++" is the word "c". Accents count if they're on a letter or a digit. Invisible characters don't, except that a zero-width space ends a word. In Chinese, Japanese, Thai, Lao, Khmer and Burmese, each character is a word, so a phrase can have only 32 of them.
- If an ad or a request spells one phrase in two ways, only the heavier counts. The very same spelling twice is refused.
- A request's term that has no words matches nothing. In the catalog, such a keyword or exclusion is an error, and so is an exclusion whose bare spelling is empty.
- An advertiser may have several exclusions with one bare spelling. On a page they're one phrase, which takes one step to check.
- A word that's nothing but Arabic's stretch adds nothing to a bare spelling, but is one of the 32 words in a row.
- One bad line in the catalog stops the server from starting, with exit code 1 and the line's number. So does an unknown field, an advertiser that's listed twice, or an ad's id that's used twice by one advertiser.
- In a name, white space is what Unicode calls that, so a no-break space is and a zero-width space isn't. An accented letter is the same whether it comes whole or in parts, and "Straße" is "STRASSE". A full-width letter isn't the ordinary one.
- A catalog that's empty, or cut short at the end of a line, is served as it is. The line that the server prints as it starts has the number of ads.
- An ad's terms are listed with the most points first, and spelled as the request spelled them.
- A datagram gets no reply if it doesn't begin as a JSON object does, or if it begins as a reply does.
- Requests and their senders aren't logged or saved.
- SIGTERM stops the server at once, and requests that are still waiting get no reply.
