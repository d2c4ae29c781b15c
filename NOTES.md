# Notes

## Open questions
None.

## Rules that always hold
1. I'm never offered a collection whose morning cutoff has passed.
2. The date I'm given is the next real collection: none is skipped unless it's too late to book or before the day that I asked for, and none falls on a closed day.
3. "Second and fourth Wednesday" is counted within the month, so a fifth Wednesday never shifts it.
4. I'm only asked a question if my answer could change the result.
5. I'm never given a guess: an answer is right for everything that my item could still be. What its entry says about a detail, or else that detail's `usually`, is taken on trust unless I say otherwise. So a chair is bulky waste, with no question, until I mention its built-in battery.
6. However I spell a name, I'm never told about one listed item or block when I typed another. A name typed as the file has it finds its own item, and a spelling that could be either of two items is never answered as one.
7. I'm told every assumption that could by itself change my answer, and no other.
8. I'm offered the first pickup that I can still book, on or after any day that I asked for, and never one whose deadline has passed.
9. The fee is right for everything that my item could still be, and my stickers add up to it exactly.
10. I'm never given a collection before the day that I asked for.
11. Giving a day changes only my collection, and never my questions, category, steps, fee or assumptions.
12. With the sample, I'm never told to get rid of "something else" that holds gas or fuel without using it up.
13. No step, question or name that I'm shown is blank.

## Other rules
- The sample never sends "something else" to the curb until the resident has said that it isn't rechargeable. If it is, its terminals are taped and it goes to the collection box. It's taped even if its battery is built in.
- The sample gives "something else" no answer until the resident has said whether it holds gas or fuel. If it does, it's to be used up, and it's non-burnable where it would have been burnable or plastic. `fuel` changes nothing for a listed item.
- At the very moment of a cutoff or a booking deadline, it has passed.
- A `from` in the past is accepted, and brings back no collection that it's too late for.
- `from` limits a pickup's date and not its deadline, so a resident may have to book before they're home.
- A pickup's deadline is counted back in office days from its real date, not counting that date. Closures shut the office, but moves and extra days don't change its days.
- A holiday is named if it put the pickup there, or took away an earlier one whose deadline hasn't passed. That deadline is counted from the date that the pickup would have had, with every closure in force. A holiday that only shifts a deadline isn't named.
- A holiday isn't named just for taking away a collection before `from`. One that moves a collection from that day or later to before it has taken that collection away, and is named.
- The best question is the one that settles the category in the most cases, and then the one that leaves the fewest categories open. Each combination of details counts equally, and ties go to the file's first detail.
- A detail that changes only the steps is asked about too, once the category is settled. One that changes only the fee is asked about once the steps are settled too.
- Equal amounts are the same fee, whichever entries give them. Having no fee is a different result from having one.
- A translation is blank if it has only spaces and characters that can't be seen, and it's then refused as a missing one is. One in a language that the file doesn't list is never shown, and may be blank unless it's an item's name.
- A file with `fees` and no `stickers` is refused.
- The stickers are the fewest that add up to the fee. Ties go to more of the file's first kind, then its second, and so on. Two kinds may cost the same, and then the later one is never used.
- Steps that read the same in the resident's language are one step, which comes where the file first has those words.
- A detail that the display sends replaces what the item's entry says, so a question lists all of its options. An unknown detail or field is an error.
- Names match whatever their width, case, kind of kana, small kana, spaces or punctuation. Where just one item has the sound, the way of writing a long vowel doesn't matter either. README.md gives two rare exceptions. A dash after a kana is a long vowel, and a long vowel counts unless it ends the name. Voicing marks and accents count, even after a space, but an accent that stands alone, such as ´, is punctuation, the same as an apostrophe. Punctuation counts between digits, where a comma is the same as a point: 1.8L isn't 18L, and 1,000ml isn't 1000ml.
- Where several items sound alike, a spelling that none of them has gets all of them as suggestions, in the file's order, followed by the item for anything unlisted.
- Among such items, leaving off a name's last long vowel is a way of writing it, so トレー and トレ can be two items. So can 空缶 and 空き缶, if both 空 and 空き have a reading. A dash after ん is only punctuation.
- A near miss is never taken as a match. Up to three are suggested, followed by the item for anything unlisted.
- 1-2, 一丁目二番 and 1-chome 2 are the same block. An address with a house number, such as 1-2-3 or 2番1, isn't a block. Nor is one whose chome comes last, such as 2-ban 1-chome or 2-1-chome, since its order would be a guess. Nor is one with anything between a number and the chome after it but just spaces or just one dash, such as "2 (chome 1)" or "2 - chome 1". A wave dash or ー is a dash, and what can't be seen counts as nothing. A number in a town's name doesn't count, so "三田, chome 2" is 三田2丁目.
- A block that's typed as the file has it is found, even if it's written in one of those ways.
- A block of one number isn't found if it's typed as a ban and the file has it as a chome, or the other way round, with or without a town's name. "chome 2" is a chome too. A number with no label, typed or in the file, matches either, so a file can't list both 2丁目 and 2番.
- Only the file's holidays count, so a national holiday doesn't stop a collection by itself.
- A closure beats a moved or an extra collection. A move takes only that day's regular collections. Two moves from one day are refused only if both cover an area and category with a regular collection that day, and the message names such an area and category.
- A file is refused if an item's details could be over 4,096 combinations, counting those that no rule uses. A `usually` or the item's own `details` narrows them.
- A datagram gets no reply if it's too large, isn't JSON, repeats a field, or has neither a block nor an item as text.
- Senders have no rate limit.
