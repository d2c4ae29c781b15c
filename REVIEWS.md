# Reviews

## 2027-01-08, at bd32dc6
Two small bugs, both in matching what's typed. I found no wrong date, category, step, question or fee for a block and an item that were matched rightly.

### Bugs
1. **`2 (chome 1)` gets another block's dates, with no warning.**
   - Input: the sample, and `{"block":"2 (chome 1)","item":"food scraps","language":"en"}`, on the evening of Friday 2027-01-08.
   - Right answer: `unknown_block`, as `2, chome 1` and `2（1丁目）` get. The resident lives in 1-2. NOTES.md says that an address whose chome comes last isn't a block, and rule 6 that nobody is told about one block when they typed another.
   - What it did: gave block 2-1's Tuesday 2027-01-12, by 07:30. Block 1-2's is Monday 2027-01-11, by 08:00. `2 / chome 1` and `2; chome 1` do the same.
2. **A long vowel after ティ or ディ isn't matched when it's written with イ.**
   - Input: the sample, with the item `"cup":{"name":{"ja":"ティーカップ","en":"teacup"}}` added. Ask for `てぃいかっぷ` or `ティイカップ`.
   - Right answer: the teacup's question. NOTES.md says that the way of writing a long vowel doesn't matter where just one item has the sound, and `すぷれえかん` does find スプレー缶.
   - What it did: gave `unknown_item`. So does `しいでぃい` for シーディー. The right item is suggested first, so the harm is slight.

### For the owner to decide
These follow README.md and NOTES.md, but could hurt a resident. I saw each one.
1. **Should an answer say that the calendar has run out?** With `calendar_ends` at 2026-03-31, the server starts as usual, and the pan's answer says to put it out, with no date and no reason. `from` now reaches this with a current file too, as with 2028-03-23 in the sample. Only the startup log gives the calendar's end.
2. **Should a move to a day that can't be right be refused?** A move from 2027-01-13 to 2026-01-14 (a mistyped year) is accepted, and so is one into a closure. That collection vanishes, and the pan gets 2027-01-27.
3. **Should assumptions that matter only together be listed?** Take out the sample's first step, and make its third rule send to the box whatever has a battery and is also rechargeable. An umbrella then goes to the curb, and `assumed` names neither detail, so the owner of a rechargeable one has nothing to correct.
4. **Should large things go to the collection box?** In the sample, a 150 cm toy or a chair with a built-in battery does. So does a 150 cm "something else" whose rechargeable battery comes out, even though it's told to take the battery out.
5. **Should a lone ban be taken for a chome?** If a file's blocks are whole chome, `1丁目` and `2丁目`, then `2番` gets 2丁目's dates, though every chome has a 2番.

Two other gaps are as described, and earlier tickets settled them: ボウル gets the ball's answer if no bowl is listed, and a closure in the wrong year is accepted.

### What I tried
All of it was through the built server.
- 52,000 requests on 500 generated calendars, with closures, moves, extra days, booking notices and `from`, against a separate model. Dates, cutoffs, deadlines and holidays all agreed, and `from` changed nothing else.
- Every sample item with every set of options, 55,296 requests, against a separate model of the best question, category, steps, fee and assumptions. All agreed.
- A cutoff and a booking deadline passing on the real clock, sizes at each limit, and odd values of `from`, `id` and `details`.
- About 120 spellings of names and blocks by hand, and 138,000 single characters and random mixes as the item, block and language. Each got a reply, with no panic.
- Forty displays at once, repeats, restarts, and datagrams of 8,192 bytes and over.
- Rules files that were cut short, doubled, in Shift JIS, misspelled, linked, piped, or replaced while in use. One with 5,000 items and 3,000 readings took 6 s to load, and 30 ms for the longest name.

I didn't try `pad`, which needs a sender outside private address ranges.

## 2027-01-08, at 92dd4e6
This one looked where the review above didn't. The code is the same, so that review's bugs and questions still stand. I found two more small bugs, and neither gives a wrong answer.

### Bugs
1. **A right file is refused as "moved twice", when no collection is.**
   - Input: the sample, with this holiday added: `{"name":{"ja":"点検","en":"Inspection"},"categories":["unburnable"],"change":{"moved":{"from":"2027-09-18","to":"2027-09-25"}}}`.
   - Right answer: the server starts. On that Saturday, the festival moves only east's PET bottles, and the inspection only west's non-burnables. NOTES.md says that a move takes only that day's regular collections, and README.md that the check is that no collection is moved twice.
   - What it did: exited with 2, saying `area east: unburnable is moved twice from 2027-09-18`. East's non-burnables go on Wednesdays, so there's no such collection. With `"areas":["west"]` added, it starts, and both moves are right.
2. **A Turkish name isn't found when it's typed in capitals.**
   - Input: the sample, with `cam şişe` in the glass bottle's `also`, and `kağıt kutu` in the cardboard's. Ask for `CAM ŞİŞE` or `KAĞIT KUTU`.
   - Right answer: that item's question. NOTES.md says that names match whatever their case, and `also` may be in any language. Greek, Russian and German capitals do match.
   - What it did: gave `unknown_item`. The right item is suggested first, so the harm is slight.

### For the owner to decide
These may be as meant, but could hurt a resident. I saw each one.
1. **Should the sample ask whether "something else" holds gas or fuel?** `ガスボンベ` (gas canister) and `ライター` (lighter) are offered only "something else". Answered truly, the canister is bagged as non-burnable with no step to use it up, and the lighter is rinsed and put out as recyclable plastic. Either could set the truck on fire, as the lithium cell could have. By the same route, `冷蔵庫` (refrigerator) gets a bulky pickup and 1,300 yen of stickers, though the sample has a category for appliances.
2. **Should a blank translation be refused?** A missing one is, and so is an item's blank name. But with `"en":""` in the sample's fourth step, the server starts, and an English reader gets an empty step where a Japanese one is told not to puncture the spray can. A question, and the name of an option, category, sticker or holiday, may be blank too.
3. **Should `zh-TW` and `zh-HK` get traditional characters?** If the file has `zh-Hans` and then `zh-Hant`, both tags get the simplified text. Only a tag with `Hant` in it gets the traditional.

### What I tried
- `pad`, in a test that I didn't commit: the sample's items and some bad requests, from seven outside addresses and five local ones, in IPv4 and IPv6. Of 602 outside requests, 476 were asked to pad, and each then got the local reply. None got over three times what it sent.

The rest was through the built server.
- 37,680 requests, in whole conversations on 1,000 generated rules files, with each assumption corrected in turn, against a separate model. The best question, the category, the steps and their order, the fee, the fewest stickers and their ties, and `assumed` all agreed.
- 1,260 rules files with one change each: at every kind of place, a value that was blank, null, of the wrong type or left out, and a field that was unknown or repeated. Each started or exited with 2. Also odd cutoffs, a byte-order mark, CRLF and UTF-16.
- 1,500 pairs of moves from one day. Each pair with a real mistake was refused, but so were 48 of the 136 right ones, which is bug 1.
- About 75 everyday names for their suggestions, names in six more languages, 40 more blocks and 14 language tags. `2 - chome 1` is one more case of the first review's bug 1.
- Sizes with huge exponents or thousands of digits, broken UTF-8, half a surrogate pair, and deep nesting.
- IPv6, a second server on the same port, displays that leave before their reply, and stopping while busy.
- 4,096 combinations with 500 each of rules, steps and fees, which took under 2 s a request. A file with a reading for each of 1,500 long names loaded in 3 s.
