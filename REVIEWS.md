# Reviews

## 2027-01-08, of commit a132e15

**What I tried.** I ran several hundred handwritten lines and notes through a native build of the reading and sheet code, and typed the bugs below into the page in Chromium. I found nothing wrong in these:

- 240,000 notes of random words and signs, none of which panicked.
- 60,000 generated notes with a marked line. Changing its figure changed no other answer, and a marked cost was the same as a line of words.
- 33,000 generated notes with one cost broken. Every other answer was as before or blank.
- Long notes, up to 100 kB or 10,000 lines. The slowest took 4 seconds natively.
- On the page: deleting twice, deleting a note that's open in another tab, full storage and a reload, opening a file twice (with a byte order mark and CRLF), copying, downloading, and a width of 360 pixels.

### Bugs, worst first

A slash with spaces separates the lines of a note. Unless it says otherwise, the margin gave no warning. None of these breaks a claim.

1. **The dash between a description and its price makes the cost negative, if the description ends in a bracket, punctuation or a date.**
   - Input: `truck (U-Haul) - $120` / `fuel - $80` / `total`.
   - Right: $120, $80 and $200. Both dashes are punctuation, and the page reads the second one so.
   - Got: -$120, $80 and **-$40**.
   - Likewise `March 3 - $40` is -$40, though `March 3rd - $40` is $40. `boxes, tape, etc. - $35`, `Acme Inc. - $120` and `movers? - $500` are negative too.
2. **A cost is subtracted from an earlier one, if its description ends in that one's name.**
   - Input: `van: $120` / `fuel for the van - $80` / `total`.
   - Right: $120, $80 and $200, as without the dash, or else a broken line. It's a second cost, and nothing has come off the van.
   - Got: $120, $40 and **$40**. The total says "skips 1 line".
   - Likewise `hotel: $258` / `parking at hotel - $30` / `total` is $228, and should be $288.
3. **A price is replaced by its tax, tip or interest, if the rate comes after "at".**
   - Input: `sofa $800 with tax at 8%`.
   - Right: $864, as `with 8% tax` and `plus tax at 8%` both give.
   - Got: **$64**, which the total then counts.
   - Likewise `sofa £800 including VAT at 20%` is £160 for £800, `sofa $800 on the card at 0% interest` is $0 for $800, and `dinner $80 with tip at 20%` is $16 for $96.
4. **A deduction is added, if any word comes between "less" or "minus" and its amount.**
   - Input: `sofa $800` / `less the $200 deposit` / `total`.
   - Right: -$200 and a total of $600, as `less $200 deposit` gives, and as `sofa $800 less the $200 deposit` does on one line.
   - Got: $200 and **$1,000**.
   - Likewise `less deposit $200` and `minus a $50 coupon` are added.
5. **A written minus is dropped, if the description has a number in it.**
   - Input: `sofa $800` / `returned 2 lamps -$50` / `total`.
   - Right: -$50 and $750. README.md says to write a negative amount this way, and `refund -$50` works.
   - Got: $50 and **$850**. So does `order 1234 refund -$50`.
6. **A price for a hundred, a pack or half an hour is taken for the price of one.**
   - `500 flyers at $20 per hundred` should be $100, as it is with `per 100`. Got **$10,000**.
   - `100 boxes at $25 per pack of 10` should be $250, or broken. Got **$25,000**.
   - `2 hours at $20 per half hour` should be $80. Got **$40**.
   - `$50 every second week for 8 weeks` should be $200, or broken. Got **$241,920,000**.
7. **The word "total" after a line's own quantity replaces that quantity with the section's total.**
   - Input: `van $120` / `fuel $80` / `movers, 3 hours total at $90 an hour` / `total`.
   - Right: $270 and $470. README.md says that "total" after the amount leaves a line a cost.
   - Got: **≈ 2.22 hours** and $200, with "skips 1 line". In the same place, `420 miles total` shows $200.
8. **Dollars that the page doesn't know are added to US dollars.**
   - Input: `hotel HK$900` / `van $120` / `total`.
   - Right: a broken line, or no total, as with `C$900`. SPEC.md says that quantities that don't belong together are never added, and this `$` isn't a bare one.
   - Got: **$1,020**. `R$50` and `$900 SGD` are US dollars too.
9. **A cost that's worked out from a marked sum is left out of the total.**
   - Input: `box: $2 (not counted)` / `tape: $1 (not counted)` / `kit = box + tape (not counted)` / `24 * kit` / `van $100` / `total`.
   - Right: $172, as it is with `kit = box + $1 (not counted)`. TICKET.md says that a cost that's worked out from a marked line is still a cost. README.md skips what's built on a marked total, but here that counts the kits nowhere, since no part of them is in the total.
   - Got: **$100**, with "skips 1 line".
10. **Usual dates and phone numbers aren't passed over,** though README.md says that they are.
    - `call Sam (503) 555-1234` should be only words, and `gas 3/15 $40` should be $40. Each breaks with "which amount?", and blanks its section's total.
    - `Phone: 555-1234` shows -679, and `date: 1/8/27` shows ≈ 0.00463. Neither should have an answer.
11. **Dots that lead to a figure become its decimal point.** `van....120 dollars` should be $120. Got **$0.12**.
12. **A destination becomes the high end of a range.** `put $100 to 401k` should be $100, and `taxi $30 to 221 Baker Drive` $30. Got **$100,000–$401,000** and $30–$221.

### For the owner to decide

README.md describes each of these, or leaves room for it. I tried them, and each can give a figure that the person didn't mean.

With no warning:

- **A part of a total is always a new cost.** After `van $120` / `fuel $80` / `total`, the line `my share: half of total` makes the grand total $300, though `total / 2` leaves it $200. `after discount: subtotal * 0.9` makes a total of $380.
- **`Total - $200` subtracts.** Under those two costs it shows $0, and so does the next total. `gas: $40` / `gas - $35` totals $5, with "skips 1 line".
- **A subtotal in other words is counted twice.** Under those two costs, `$200 total`, `Totals: $200` or `truck sum: $200` makes the next total $400.
- **`total` in a calculation is the last total line, even if costs have come since.** `van $120` / `total` / `fuel $80` / `total / 2` ends in $60. `budget - grand total` misses later costs in the same way.
- **What's left of a budget is a cost.** `budget: $3000 (not counted)` / `van: $120` / `left = budget - van` totals $3,000.
- **A discount is added, unless it's written in one of a few ways.** Under `sofa $800`, the lines `coupon: $50` and `$50 off coupon` each make $850, and `- $20 coupon` makes $820.
- **"With" adds any percentage but a discount.** `sofa $800 with 20% down` is $960.
- **A quote with a spaced hyphen is negative.** `movers $400 - $600` is -$200.
- **Sizes and names multiply.** `750 ml wine at $12` is $9,000, `Motel 6 at $79 a night` is $474 a night, and `10x10 unit at $89 a month` is $8,900 a month. `24 eggs at $4 a dozen` is $96, and `crew of 2, 4 hours at $35 an hour` is $140.
- **`$100 (CAD)` is added to US dollars.**
- **A named difference of temperatures converts as a temperature.** After `gap = 68°F - 50°F`, `gap in celsius` is ≈ -7.78°C, where the gap is 10°C.

With only "skips 1 line" or the like:

- **A cost with "total" before its amount is left out,** as `Total Wine $30`, `hotel 3 nights total $258` and `total of 24 boxes at $2 each` are.
- **A quote that's called a total is left out, even once it's chosen.** `van $120` / `fuel $80` / `Allied total: $900 (not counted)` / `movers: Allied total` totals $200. `van $500` / `fuel $150` / `Allied total: $900 (not counted)` / `Mayflower total: $500` totals $650.
- **A multiple of a sum is left out.** After `rent = flat + parking`, `12 * rent` isn't counted.
- **These aren't counted either:** `10% off` on its own line, `hotel ($258), 3 nights`, and `refund $-50`, which loses its currency.
