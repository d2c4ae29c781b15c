# Notes

## Open questions
- SPEC.md gives neither a wire format nor the association's rules. A request and its reply are each one JSON datagram, and the rules come from a file that the association writes.

## Rules that always hold
1. I'm never offered a collection whose morning cutoff has passed.
2. The date I'm given is the next real collection: none is skipped, and none falls on a closed day.
3. "Second and fourth Wednesday" is counted within the month, so a fifth Wednesday never shifts it.
4. I'm only asked a question if my answer could change the result.
5. I'm never given a guess: an answer is right whatever the details that I wasn't asked about.
6. However I spell a name, I'm never told about one listed item or block when I typed another.
