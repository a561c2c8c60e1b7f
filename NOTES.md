# Notes

## Open questions
SPEC.md is a brief, so these were decided without the owner.
- **What is the allowance counted in?** Steps of work, and not time. The same request then always gets the same reply, on any machine. README.md says what a step is, and how long they take.
- **Must `steps` and hurried lists stay the same from one version to the next?** They were kept, byte for byte, when the server was tuned. That ties it to the order in which src/plain reads the index. A server that was free to read and count in another way could be faster.
- **How far does an exclusion reach?** "plane crash" disqualifies when those words stand together inside one of the request's terms, as in "fatal plane crash". It doesn't when "plane" and "crash" come as two terms, since the server can't tell that they stood together. There is no stemming and no list of related words, so "crashes" has to be excluded by itself.
- **Are Turkish i and ı one letter?** Yes, since "YANGIN" has to match "yangın", and "RAIN" has to match "rain". So "kır" also matches "kir". To tell them apart, requests and catalogs would have to name their language.
- **What makes an ad relevant?** Only the weights of the terms that equal its keywords. There are no bids and no budgets.
- **How do ads change?** By restarting the server with a new catalog. A new exclusion doesn't apply until then.
- **Who wins a tie?** The ad that comes first in the catalog.

## Rules that must always hold
1. A reply marked complete is the list that scoring every ad would give, with ties broken the same way.
2. My ad never appears on a page that has a phrase I excluded, even in a hurried reply.
3. No advertiser appears twice in one list.
4. Every score is the ad's real score, even in a hurried reply, and the terms shown add up to it.
5. A search never takes more steps than it was allowed, and never scores an ad that its remaining steps don't cover. It may go over an entry of the index more than once to find where it has to stop, and that's one step. It may try a stretch's exclusions more than once too, but starts no round of checks that its remaining steps don't cover.
6. A reply depends on the request and the catalog alone, and on nothing about the reader.

## Other rules
- A word is a run of letters and digits, so "C++" is the word "c". Accents count, and invisible characters don't. In Chinese, Japanese, Thai, Lao, Khmer and Burmese, each character is a word.
- If an ad or a request spells one phrase in two ways, only the heavier counts. The very same spelling twice is refused.
- A request's term that has no words matches nothing. In the catalog, such a keyword or exclusion is an error.
- One bad line in the catalog stops the server from starting, with exit code 1 and the line's number. So does an unknown field, an advertiser that's listed twice, or an ad's id that's used twice by one advertiser.
- An ad's terms are listed with the most points first, and spelled as the request spelled them.
- A datagram gets no reply if it doesn't begin as a JSON object does, or if it begins as a reply does.
- A request's wait is counted from when the server takes it from its socket. Under a flood of slow requests, a reply can come later than `--max-wait` by about the time that one core takes for sixteen of them.
- Requests and their senders aren't logged or saved.
- SIGTERM stops the server at once, and requests that are still waiting get no reply.
