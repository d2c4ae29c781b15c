# Notes

## Rules that always hold
1. I'm never offered a collection whose morning cutoff has passed.
2. The date I'm given is the first real collection that I can still use. It's never on a closed day, before a day that I asked for, or past its booking deadline, and no earlier one that I could use is skipped.
3. "Second and fourth Wednesday" is counted within the month, so a fifth Wednesday never shifts it.
4. I'm only asked a question if my answer could change the result.
5. I'm never given a guess: an answer's category, steps and fee are right for everything that my item could still be. What its entry says about a detail, or else that detail's `usually`, is taken on trust unless I say otherwise. So a chair is bulky waste, with no question, until I mention its built-in battery.
6. However I spell a name, I'm never told about one listed item or block when I typed another. A name or a block that's typed as the file has it finds its own entry, and a spelling that could be either of two items is never answered as one.
7. I'm told every assumption that could by itself change my answer, and no other.
8. My stickers add up to my fee exactly.
9. Giving a day changes only my collection, and never my questions, category, steps, fee or assumptions.
10. With the sample, I get no answer for "something else" until I've said whether it holds gas or fuel. If it does, I'm told to use it up, and it's non-burnable where it would have been burnable or plastic.
11. No step, question or name that I'm shown is blank.

## Other rules

### Dates
- At the very moment of a cutoff or a booking deadline, it has passed.
- A `from` in the past is accepted.
- Only the file's holidays count, so a national holiday doesn't stop a collection by itself.
- A closure beats an extra collection, as it does a moved one. A move takes only that day's regular collections, and the message for two moves of one collection names its area and category.
- A moved pickup's deadline is counted back from its new date. Moves and extra days don't change the office's days.
- A holiday is named if it put the collection on its date, or took away an earlier one that the resident could have used, even by moving it to before `from`. A lost pickup's deadline is counted from the date that it would have had, with every closure in force.

### Questions and answers
- The best question is the one that settles the category in the most cases, and then the one that leaves the fewest categories open. Each combination of details counts equally, and ties go to the file's first detail.
- A detail that changes only the steps is asked about once the category is settled. One that changes only the fee is asked about once the steps are settled too.
- A detail that the display sends replaces what the item's entry says, so a question lists all of its options. An unknown detail or field is an error.
- Steps that read the same in the resident's language are one step, which comes where the file first has those words.
- Equal amounts are the same fee, whichever entries give them. Having no fee is a different result from having one.
- The stickers are the fewest that add up to the fee. Ties go to more of the file's first kind, then its second, and so on. Two kinds may cost the same, and then the later one is never used.
- The sample never sends "something else" to the curb until the resident has said that it isn't rechargeable. If it is, its terminals are taped and it goes to the collection box. It's taped even if its battery is built in.

### Names
- Names match whatever their width, case, kind of kana, small kana, spaces or punctuation. Voicing marks and accents count, even after a space, but an accent that stands alone, such as ´, is punctuation, the same as an apostrophe. Punctuation counts between digits, where a comma is the same as a point: 1.8L isn't 18L, and 1,000ml isn't 1000ml.
- A dash after any kana but ん is a long vowel, and a long vowel counts unless it ends the name.
- Among items that sound alike, leaving off a name's last long vowel is a way of writing it, so トレー and トレ can be two items. So can 空缶 and 空き缶, if both 空 and 空き have a reading.
- A near miss is never taken as a match, and up to three are suggested. A spelling that could be any of several items gets all of them instead, in the file's order. The item for anything unlisted comes last.

### Blocks
- 1-2, 一丁目二番 and 1-chome 2 are the same block. An address with a house number, such as 1-2-3 or 2番1, isn't a block. Nor is one whose chome comes last, such as 2-ban 1-chome or 2-1-chome, since its order would be a guess. The file may still list such a spelling, and it's then found by rule 6.
- Between a number and its chome, a wave dash or ー is a dash, and what can't be seen counts as nothing. A number in a town's name doesn't count, so "三田, chome 2" is 三田2丁目.
- A block of one number isn't found if it's typed as a ban and the file has it as a chome, or the other way round, with or without a town's name. "chome 2" is a chome too. A number with no label, typed or in the file, matches either, so a file can't list both 2丁目 and 2番. One with both labels, as in "chome 2-ban", matches neither.

### The rules file
- In a translation, characters that can't be seen count as spaces. One in a language that the file doesn't list is never shown, and may be blank unless it's an item's name.
