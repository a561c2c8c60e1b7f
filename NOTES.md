# Notes

## Open questions
SPEC.md is a brief, so these were decided without the owner.
- **What is the allowance counted in?** Steps of work, and not time. The same request then always gets the same reply, on any machine. README.md says what a step costs.
- **How far does an exclusion reach?** "plane crash" disqualifies when those words stand together inside one of the request's terms, as in "fatal plane crash". It doesn't when "plane" and "crash" come as two terms, since the server can't tell that they stood together. There is no stemming and no list of related words, so "crashes" has to be excluded by itself.
- **What makes an ad relevant?** Only the weights of the terms that equal its keywords. There are no bids and no budgets.
- **Who wins a tie?** The ad that comes first in the catalog.

## Rules that must always hold
1. A reply marked complete is the list that scoring every ad would give, with ties broken the same way.
2. My ad never appears on a page that has a phrase I excluded, even in a hurried reply.
3. No advertiser appears twice in one list.
4. Every score is the ad's real score, even in a hurried reply, and the terms shown add up to it.
5. A search never does more work than it was allowed.
6. A reply depends on the request and the catalog alone, and on nothing about the reader.
