# Reviews

Bugs 1, 3, 4, 8 and 13 have since been fixed, within the limits that README.md gives. The other bugs, and the points for the owner, are still open.

## 2027-01-08, of commit a132e15

**What I tried.** I ran several hundred handwritten lines and notes through a native build of the reading and sheet code, and typed the bugs below into the page in Chromium. I found nothing wrong in these:

- 240,000 notes of random words and signs, none of which panicked.
- 60,000 generated notes with a marked line. Changing its figure changed no other answer, and a marked cost was the same as a line of words.
- 33,000 generated notes with one cost broken. Every other answer was as before or blank.
- Long notes, up to 100 kB or 10,000 lines. The slowest took 4 seconds natively.
- On the page: deleting twice, deleting a note that's open in another tab, full storage and a reload, opening a file twice (with a byte order mark and CRLF), copying, downloading, and a width of 360 pixels.

### Bugs, worst first

A slash with spaces separates the lines of a note. Unless it says otherwise, the margin gave no warning. None of these breaks a claim.

1. **The dash between a description and its price makes the cost negative, if the description ends in a bracket, punctuation or a date.**
   - Input: `truck (U-Haul) - $120` / `fuel - $80` / `total`.
   - Right: $120, $80 and $200. Both dashes are punctuation, and the page reads the second one so.
   - Got: -$120, $80 and **-$40**.
   - Likewise `March 3 - $40` is -$40, though `March 3rd - $40` is $40. `boxes, tape, etc. - $35`, `Acme Inc. - $120` and `movers? - $500` are negative too.
2. **A cost is subtracted from an earlier one, if its description ends in that one's name.**
   - Input: `van: $120` / `fuel for the van - $80` / `total`.
   - Right: $120, $80 and $200, as without the dash, or else a broken line. It's a second cost, and nothing has come off the van.
   - Got: $120, $40 and **$40**. The total says "skips 1 line".
   - Likewise `hotel: $258` / `parking at hotel - $30` / `total` is $228, and should be $288.
3. **A price is replaced by its tax, tip or interest, if the rate comes after "at".**
   - Input: `sofa $800 with tax at 8%`.
   - Right: $864, as `with 8% tax` and `plus tax at 8%` both give.
   - Got: **$64**, which the total then counts.
   - Likewise `sofa £800 including VAT at 20%` is £160 for £800, `sofa $800 on the card at 0% interest` is $0 for $800, and `dinner $80 with tip at 20%` is $16 for $96.
4. **A deduction is added, if any word comes between "less" or "minus" and its amount.**
   - Input: `sofa $800` / `less the $200 deposit` / `total`.
   - Right: -$200 and a total of $600, as `less $200 deposit` gives, and as `sofa $800 less the $200 deposit` does on one line.
   - Got: $200 and **$1,000**.
   - Likewise `less deposit $200` and `minus a $50 coupon` are added.
5. **A written minus is dropped, if the description has a number in it.**
   - Input: `sofa $800` / `returned 2 lamps -$50` / `total`.
   - Right: -$50 and $750. README.md says to write a negative amount this way, and `refund -$50` works.
   - Got: $50 and **$850**. So does `order 1234 refund -$50`.
6. **A price for a hundred, a pack or half an hour is taken for the price of one.**
   - `500 flyers at $20 per hundred` should be $100, as it is with `per 100`. Got **$10,000**.
   - `100 boxes at $25 per pack of 10` should be $250, or broken. Got **$25,000**.
   - `2 hours at $20 per half hour` should be $80. Got **$40**.
   - `$50 every second week for 8 weeks` should be $200, or broken. Got **$241,920,000**.
7. **The word "total" after a line's own quantity replaces that quantity with the section's total.**
   - Input: `van $120` / `fuel $80` / `movers, 3 hours total at $90 an hour` / `total`.
   - Right: $270 and $470. README.md says that "total" after the amount leaves a line a cost.
   - Got: **≈ 2.22 hours** and $200, with "skips 1 line". In the same place, `420 miles total` shows $200.
8. **Dollars that the page doesn't know are added to US dollars.**
   - Input: `hotel HK$900` / `van $120` / `total`.
   - Right: a broken line, or no total, as with `C$900`. SPEC.md says that quantities that don't belong together are never added, and this `$` isn't a bare one.
   - Got: **$1,020**. `R$50` and `$900 SGD` are US dollars too.
9. **A cost that's worked out from a marked sum is left out of the total.**
   - Input: `box: $2 (not counted)` / `tape: $1 (not counted)` / `kit = box + tape (not counted)` / `24 * kit` / `van $100` / `total`.
   - Right: $172, as it is with `kit = box + $1 (not counted)`. TICKET.md says that a cost that's worked out from a marked line is still a cost. README.md skips what's built on a marked total, but here that counts the kits nowhere, since no part of them is in the total.
   - Got: **$100**, with "skips 1 line".
10. **Usual dates and phone numbers aren't passed over,** though README.md says that they are.
    - `call Sam (503) 555-1234` should be only words, and `gas 3/15 $40` should be $40. Each breaks with "which amount?", and blanks its section's total.
    - `Phone: 555-1234` shows -679, and `date: 1/8/27` shows ≈ 0.00463. Neither should have an answer.
11. **Dots that lead to a figure become its decimal point.** `van....120 dollars` should be $120. Got **$0.12**.
12. **A destination becomes the high end of a range.** `put $100 to 401k` should be $100, and `taxi $30 to 221 Baker Drive` $30. Got **$100,000–$401,000** and $30–$221.

### For the owner to decide

README.md describes each of these, or leaves room for it. I tried them, and each can give a figure that the person didn't mean.

With no warning:

- **A part of a total is always a new cost.** After `van $120` / `fuel $80` / `total`, the line `my share: half of total` makes the grand total $300, though `total / 2` leaves it $200. `after discount: subtotal * 0.9` makes a total of $380.
- **`Total - $200` subtracts.** Under those two costs it shows $0, and so does the next total. `gas: $40` / `gas - $35` totals $5, with "skips 1 line".
- **A subtotal in other words is counted twice.** Under those two costs, `$200 total`, `Totals: $200` or `truck sum: $200` makes the next total $400.
- **`total` in a calculation is the last total line, even if costs have come since.** `van $120` / `total` / `fuel $80` / `total / 2` ends in $60. `budget - grand total` misses later costs in the same way.
- **What's left of a budget is a cost.** `budget: $3000 (not counted)` / `van: $120` / `left = budget - van` totals $3,000.
- **A discount is added, unless it's written in one of a few ways.** Under `sofa $800`, the lines `coupon: $50` and `$50 off coupon` each make $850, and `- $20 coupon` makes $820.
- **"With" adds any percentage but a discount.** `sofa $800 with 20% down` is $960.
- **A quote with a spaced hyphen is negative.** `movers $400 - $600` is -$200.
- **Sizes and names multiply.** `750 ml wine at $12` is $9,000, `Motel 6 at $79 a night` is $474 a night, and `10x10 unit at $89 a month` is $8,900 a month. `24 eggs at $4 a dozen` is $96, and `crew of 2, 4 hours at $35 an hour` is $140.
- **`$100 (CAD)` is added to US dollars.**
- **A named difference of temperatures converts as a temperature.** After `gap = 68°F - 50°F`, `gap in celsius` is ≈ -7.78°C, where the gap is 10°C.

With only "skips 1 line" or the like:

- **A cost with "total" before its amount is left out,** as `Total Wine $30`, `hotel 3 nights total $258` and `total of 24 boxes at $2 each` are.
- **A quote that's called a total is left out, even once it's chosen.** `van $120` / `fuel $80` / `Allied total: $900 (not counted)` / `movers: Allied total` totals $200. `van $500` / `fuel $150` / `Allied total: $900 (not counted)` / `Mayflower total: $500` totals $650.
- **A multiple of a sum is left out.** After `rent = flat + parking`, `12 * rent` isn't counted.
- **These aren't counted either:** `10% off` on its own line, `hotel ($258), 3 nights`, and `refund $-50`, which loses its currency.

## 2027-01-08, second review, of commit 6b0353b

The code is the same as above, so bugs 1 to 12 still stand, and these are numbered on from them.

**What I tried.** I looked where the first review didn't: names, sentences between the costs, units and conversions, completion, Undo, and the proved arithmetic as the browser runs it. I ran about 700 handwritten notes through a native build, and saw everything below on the page in Chromium. I found nothing wrong in these, all on the page:

- 6,000 random calculations with decimals, ranges, percentages and powers, compared with exact fractions. Also 392 conversions, compared with my own table of units, and the totals of 375 generated sections.
- Completing about 30 kinds of name, with emoji, brackets, digits and an input method.
- Keeping answers level with wrapped lines of Arabic, Thai, Japanese, emoji and tabs, at 360 and 1,200 pixels.
- Typing in one note from two tabs in turn, apart from bug 19. Opening an empty file, and files in UTF-16 with a byte order mark or in Windows-1252, which are refused with a message.
- A year's running balance, 52 weekly sections and a mortgage of 360 lines. The slowest took a second for each key.

### Bugs, worst first

A slash between two pieces of input separates the lines of a note. Unless it says otherwise, the margin gave no warning. None of these breaks a claim.

13. **Dividing by a name doesn't divide, if the name is also a unit.**
    - Input: `cost = $300` / `days = 3` / `cost / days`.
    - Right: $100, as `$300 / days` gives, and as it is if the name is `people`. README.md says that a name can be used on any later line.
    - Got: **$300/day**, which looks like the answer that was asked for.
    - Likewise `total / nights` is the whole total for each night. `w = 4 m` / `h = 2 m` / `w / h` is 4 m/hour, and should be 2.
14. **"Sum" or "total" as an ordinary word is taken for the section's total.**
    - Input: `van $120` / `lump sum - $400` / `total`.
    - Right: $400 and $520, as without the dash.
    - Got: -$280 and **-$280**. With `dim sum - $40` there, the total is $80 for $160.
    - A remark also ends a subtotal. `van $120` / `Sam is a total pro` / `fuel $80` / `subtotal` / `subtotal + 8%` / `total` shows $120 beside the remark, a subtotal of $80 and a total of **$206.40**. They should be nothing, $200 and $216.
15. **A named rate is ignored beside "on" or "with" and a written price.**
    - Input: `tax: 8%` / `sofa $800` / `tax on $800` / `total`.
    - Right: $64 and $864, as with `8% on $800` or `tax of $800`.
    - Got: $800 and **$1,600**. The total's "skips 1 line" is only about the 8%.
    - Likewise `sofa $800 with tax` is $800, though `sofa $800 plus tax` is $864, and so is `sofa with tax` after `sofa: $800`.
16. **A reminder that ends in a name is charged for.**
    - Input: `movers: $500` / `call one of the movers` / `total`.
    - Right: nothing beside the reminder, and $500. SPEC.md has costs mixed with comments.
    - Got: $500 and **$1,000**.
    - Likewise `hotel: $258` / `check in at 3 at hotel` / `total` is $1,032, and should be $258.
17. **A price for each isn't multiplied, if it says "ea" or has "each" first.**
    - Input: `24 boxes, $1.85 ea`, or `24 boxes, each $1.85`.
    - Right: $44.40, as `24 boxes, $1.85 each` gives, or broken, as `$1.85ea` is.
    - Got: **$1.85**.
18. **A number loses its unit, and takes another, if the unit is unknown or has a word before it.**
    - Input: `3 metric tons in kg`.
    - Right: 3,000 kg, or broken.
    - Got: **3 kg**. Likewise `75 cl in ml` is 75 mL, `1.5 MWh in kWh` is 1.5 kWh, and `10 business days in weeks` is 10 weeks.
    - `2 extra weeks at $40 a day` should be $560. Got **$80/day**. `3 more hours at $20 an hour` should be $60. Got $60/hour, which a total of money skips.
19. **Undo corrupts a note that another tab has edited.**
    - Input: with `van $120` / `fuel $80` / `total` open in two tabs, select it all in the first and paste `sofa $800` / `fuel $80` / `total`. In the second, change $80 to $800. In the first, press Ctrl+Z.
    - Right: some version that the note has had, or no change, as after other kinds of edit.
    - Got: both texts run together, as `sofa $800` / `fuel $800` / `totalvan $120` / `fuel $80` / `total`, with a total of **$1,800**. That's saved, and more Undo doesn't take it back.
20. **A written discount, increase or period is dropped.** Each of these should have the answer given, or break.
    - `sofa $800, 20% discount` and `sofa $800 reduced by 20%` should be $640, as `sofa $800, 20% off` is. Got **$800**.
    - `rent $1000 increased by 5%` should be $1,050. Got $1,000.
    - `rent: $1000` / `$200 less than rent` should be $800. Got **$200**.
    - `$300 quarterly for 2 years` should be $2,400. Got **$300**. `$50 biweekly for 8 weeks` is $50, though with "weekly" it's $400.
21. **A price is cut short or passed over.** README.md says that a price whose next word may scale it breaks its line.
    - `$2 grand` is **$2**, `$1.5 mil` is $1.50, `₹5 lakh` is ₹5 and `$1'200` is $1. Each should be the whole price, or broken.
    - `stamps 85p` / `card £2` / `total` should be £2.85, or say that it skipped a line. Got £2.
22. **Currencies that the page doesn't know are added to each other.** Unlike those of bug 8, these have no `$`.
    - Input: `hotel ₩90000` / `dinner ฿500` / `total`.
    - Right: no total. SPEC.md says that quantities that don't belong together are never added.
    - Got: **90,500**. Likewise `200 CHF + 500 baht` is 700.
23. **A bullet that's an en dash makes its cost negative.**
    - Input: `– $120 van` / `– $80 fuel` / `total`.
    - Right: $200, as with hyphens. README.md says that a dash and a space at the start of a line are a bullet.
    - Got: -$120, -$80 and **-$200**.
24. **Arithmetic that the page doesn't know is left out, and the rest is answered.** Each should be right, or break as `sqrt(16)` does.
    - `[2 + 3] * 4` is **14** for 20, `5² + 1` is 6 for 26, and `√16` is 16 for 4.
    - `average of $10 and $20` is **$30** for $15.
25. **Bits are taken for bytes.** `5 GB at 100 Mb/s` should be 400 s, or broken. Got **50 s**. `8 Gb in GB` is 8 GB for 1 GB.
26. **Enter rewrites the last word of a line that's broken for some other reason.**
    - Input: under `Day 1: $20`, type `2 movers, 4 days at $35/day` and press Enter.
    - Right: a new line. README.md has Enter take a name where the line can't be read without it, and this one can't be read with it either.
    - Got: no new line, and the text became `2 movers, 4 days at $35/Day 1`. Likewise `tape $3,50/box` became `tape $3,50/box price`.

### For the owner to decide

An owner could have wanted each of these, but each can give a figure that the person didn't mean.

With no warning:

- **A named price less an amount is counted as well as the price.** `sofa: $800` / `sale price: sofa - $100` / `total` is $1,500. With `$100 off sofa` it's $700, and with `sofa - 10%` it's $720. README.md gives this rule only for `+`. A running `balance = balance - $200` is counted at each step too.
- **Hourly rates run round the clock.** `rent $1200 a month` / `movers $40 an hour` / `total` is $30,400/month, and `$25 an hour for 3 days` is $1,800.
- **A charge in brackets is only a remark.** `van $120 (plus $20 insurance)` is $120, and `sofa $800 (20% off)` is $800.
- **Any `#` ends a section.** `deposit $500` / `## Truck` / `van $120` / `total` is $120 under `# Move`, and `# of boxes: 24` cuts a total off from the costs above it.
- **A name that's given again with no figure keeps its old one.** After `hotel: $100` and a later section's `hotel: TBD`, `3 * hotel` is $300.
- **A number beside a month is a date.** `rent Jan 500` has no answer, and `4 March tickets at $20` is $20.
- **`total` in a calculation can be the miles.** After `total` and then `total in miles`, `total / 2` halves the miles.
- **Other words beside a figure are ignored.** `total without fuel` includes the fuel, `$1000 at 5% for 3 years` is $50, and `6 ft 2 in cm` is ≈ 6.17 ft. `$1 = ¥150` is a cost of $1.
- **`€1.200` is €1.20,** though `3,50` is refused.
- **"Copy with answers" leaves out the warnings.** A total that skips a line is copied as a plain figure, and a broken line has no remark. A copy that's pasted back, edited and copied again has both figures, as in `total  // $200  // $230`.

With only "skips 1 line":

- **A rate times a bare number is still a rate.** `hotel $90 a night x 3` is $270/night, which a total of money leaves out. `hours = 8` / `rate = $25 an hour` / `hours * rate` is $200/hour.
- **"A" and any word after a price make it a price for each,** so `sofa $800 a bit much` is left out of the total.
