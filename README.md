# Best Ads Before the Deadline

A UDP server that picks the most relevant ads for a page's words.
