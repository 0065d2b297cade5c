# Margin

Margin is a notepad for working out what something will cost. You jot down lines as you would on paper, and it finds the arithmetic in each one and shows the answer in the margin. It's a web page with no server, and it saves your notes in the browser as you type.

## Start it

You need Stet, and Node 22.15 or later. Run `stet run` in this folder, and open the address that it prints. Stet's pages are experimental, and this one has been tried only in Chromium.

## Work out a bill

Start a new note and type the lines on the left. The answers on the right appear as you type.

    # Truck
    distance = 420 miles                                      420 mi
    truck hire at 40 dollars a day for 3 days                   $120
    fuel: distance at 10 mpg at $3.80 a gallon               $159.60
    less the $20 coupon                                         -$20
    total                                       skips 1 line $259.60

The `#` begins a section. The next line gives the name `distance` to an amount, and the line for fuel uses it. `total` adds up the money in the section, and says that it skips one line because miles can't be added to dollars.

To check an answer, point at it, tap it or Tab to it. The lines that fed it light up, the words that were ignored fade, and the bar below the note shows how the line was read. A line that can't be worked out is *broken*, and says why. The Guide has more examples.

## What is proved, and what is only tested

Once the lines have been read, these things are proved for every note:

- Adding, subtracting, multiplying and dividing are exact, and a total is the exact sum of the lines that it counts.
- Amounts that measure different things, such as miles and hours, are never added.
- A line waits for a broken line only if it depends on that line, or if it totals lines that the broken one puts in doubt.
- A total never counts a line along with a subtotal that contains it, and never leaves out an ordinary cost of the kind that it's adding.

**Reading a line is only tested.** A line that's misread gives a wrong answer and a wrong total, though every proof holds, so look at the bar when a figure matters. The sizes of the units, most of the choice of lines for a total that you typed yourself, and the page itself are only tested too. [The proofs in detail](#the-proofs-in-detail) says just where each proof stops.

## The rules

Each subject gives its rules, and then its **limits**, where the page may not do what you meant. The subjects are [lines and names](#lines-and-names), [numbers](#numbers), [dates](#dates-times-and-phone-numbers), [units](#units-and-rates), [currencies](#prices-and-currencies), [signs](#signs-and-dashes), [percentages](#percentages-and-tax), [discounts](#discounts-and-deductions), [ranges](#ranges), [sizes and counts](#sizes-and-counts), [totals](#totals), [typed totals](#typed-totals), [lines that aren't counted](#lines-that-arent-counted) and [the page](#the-page).

### Lines and names

- `#` begins a section and `//` a comment. A web address is only a word, and its `//` begins no comment.
- A label before `:` or `=` names its line, and any later line can use that name.
- What follows an `=` after a calculation is your own answer, and is ignored, as in `3 x $40 = $120`. After a description it's the line's amount, as in `gas + tolls = $80`.
- If a line has several unconnected amounts, money wins, so `2 pizzas $30` is $30. Two amounts of money break the line. An amount in brackets is a remark, and never wins over another.

**Limits**

- A remark in brackets is ignored even if it's a price, so `hotel ($258), 3 nights` is 3 nights, and `sofa $800 (20% off)` is $800.
- A name among other words may be misread. After `tax: 8%`, `tax on $800` and `$800 with tax` are $800, so write `tax of $800` or `$800 + tax`. After `movers: $500`, the reminder `call one of the movers` is a cost, so put `//` before it.
- A name that's given again with no figure keeps its old one, as after `hotel: TBD`.
- Sections don't nest, so `## Truck` ends the section before it. So does `# of boxes: 24`.

### Numbers

- Numbers are written like 1,234.50. `3,50` and `1 200` are refused.
- They can be in words, as in `a hundred and five dollars`, `two thirds of $1800`, `two and a half hours` or `a day and a quarter`. Two numbers that don't make one, as in `two fifty dollars`, are refused. "One way" is only words.
- "A dozen" is twelve, and "half a dozen" or "a half dozen" is six.

**Limits**

- A point is always a decimal point, so `€1.200` is €1.20, and `van....120 dollars` is $0.12. `$1'200` is $1.
- A number can have about 2,400 digits, and a power has to be a whole number.

### Dates, times and phone numbers

- These are passed over: `March 3`, `3 March 2027`, `March 3, 2027`, `2027-01-08`, `1/8/2027`, `10:30`, `9 am` and `555-123-4567`. Straight after a word, so are `1/8/27` and `555-1234`.
- A span of days beside a month is a date, as in `Jan 3-5`, `3 to 5 March` or `Jan 30-Feb 2`. Unless a dash with no spaces joins them, the second number is an amount if it's no larger, or has a unit or a plural after it, so `March 3 - 5 boxes at $2` is $10. So it is between a spaced dash and a sign or "at", as in `March 3 - 4 x $20`.

**Limits**

- Other forms are read as numbers, so `Phone: 555-1234` is -679, and `gas 3/15 $40`, `Mar. 3 - $40`, `March 3 2027 - $40` and `(503) 555-1234` break. Put them after `//`.
- Any bare number beside a month is a date, so `rent Jan 500` has no answer and `4 March tickets at $20` is $20.

### Units and rates

- Convert with `in`, `to` or `as`. A year is 365 days and a month is a twelfth of that. Gallons, cups and tons are American, and a kilobyte is 1,000 bytes.
- Straight after a number, `'` means feet and `"` inches, curly or straight, unless it closes a quotation or is an apostrophe within a word.
- A caret straight after a unit raises only the unit, so `20 m^2` is 20 m². Write `(20 m)^2` to square the amount.
- Converting a difference of temperatures breaks the line, as in `68°F - 50°F in celsius`. Convert each one first.
- A rate can be for several of a unit, as in `$2 per 100 g`, `8 L/100 km` or `$20 every 2 weeks`. With a slash, that's only for 100, and any other number divides all that's before it.
- After a slash, a name that you've given is that name, even if it's also a unit, so after `days = 3`, `cost / days` divides by 3. After "per" or "a", and in what you convert to, it's the unit, as in `cost per day` and `in km/h`.
- "A" or "an" and a unit, straight before "at" and a price, mean one of that unit, so `a week at $40 a day` is $280. They don't where they say how often, as in `once a week` or `2 hours of cleaning a week`. A name is such a price only if it's a rate, since in `a night at hotel` it may be a place. While the name's line is broken, this one waits, unless it reads the same either way.

**Limits**

- A number has no unit if the page doesn't know it or a word comes between, so `3 metric tons in kg` is 3 kg, and `2 extra weeks at $40 a day` is $80/day. There are no bits, so `Mb` is `MB`. One "in" can't do two jobs, so write `6 ft 2 in to cm`.
- "Quarterly" and "biweekly" are only words, so `$300 quarterly for 2 years` is $300, and "second" is always the unit in `every second week`. Write `$300 every 3 months for 2 years`, or `every 2 weeks`.
- An hourly rate runs round the clock, so `$25 an hour for 3 days` is $1,800, and a total adds it to a monthly rate as 730 hours. Add `for 8 hours a day`.
- A rate times a bare number is still a rate, so `$90 a night x 3` is $270/night, which a total of money skips. Write `x 3 nights`.
- "A" or "per" and an unknown word make a price for each. That misreads `per hundred`, `per half hour`, `per pack of 10` and `sofa $800 a bit much`. `$1.85 ea` and `each $1.85` aren't prices for each.
- `$4 a dozen` is for twelve only if its line also counts in dozens, as in `half a dozen eggs at $4 a dozen`. Otherwise it's for each, so `24 eggs at $4 a dozen` is $96.
- A name is always converted as a temperature, even after `gap = 68°F - 50°F`.

### Prices and currencies

- Currencies never convert by themselves. Give a rate, as in `€50 at 1.10 dollars per euro`. "Pounds" are a weight, so write `£` or `GBP` for the money.
- CAD, AUD, NZD and MXN are each a currency of their own, shown as `C$`, `A$`, `NZ$` and `MX$`, which you can write too.
- A code straight before or after an amount gives its currency, as in `CAD $50` or `$50 EUR`. One that contradicts its amount, as in `€50 CAD`, breaks the line. Between two bare numbers it goes with the second, so `90 CAD 3 nights` needs a comma.
- Dollars that the page doesn't know break their line, as `HK$900` and `$900 SGD` do. That goes for any other capitals that touch the front of a `$`, and for a currency's standard code in capitals straight before or after such a price, even if it's also a word, as in `MOP $12`.
- After a price, "k" is thousands and "m" is millions, as in `$1.5m`. A price breaks its line if its next word may or may not scale it, as in `$5 M&Ms`, `$2 M house` or `$4 dozen`. Write `$5, M&Ms` or `$2M house`. So does one that runs into a word, such as `$50pp` or `$40-ish`.

**Limits**

- Any other `$` is US dollars, even beside `(CAD)` or "Canadian". That goes for `HK $900`, `hk$900`, `Mex$900` and `$900 (SGD)`.
- Other unknown currencies are only words, so `₩90000` and `200 CHF` are plain numbers, and are added to each other.
- An unknown scale is only a word, so `$2 grand` is $2 and `$1.5 mil` is $1.50. `85p` is no price, and `$-50` loses its currency.
- `$1 = ¥150` sets no rate, and is a cost of $1.

### Signs and dashes

- A sign such as `*` with an unknown word beside it breaks its line. A word such as "at", "for" or "plus" is ignored if it has nothing to work on. `w/` is "with".
- A ratio breaks its line, as in `$400 split 60/40`.
- A hyphen and a space at the start of a line are a bullet. For a negative amount, write `-$20` or `less $20`.
- A hyphen, an en dash or a true minus sign with a space after it is only punctuation if just a description comes before it, whether that ends in a word, a bracket, punctuation or a date. So `truck (U-Haul) - $120` and `2 vans - $120` are each $120. An em dash never subtracts.
  - It's a minus if it touches its amount, as in `refund (lamp) -$50` and `truck (U-Haul)-$120`, or comes straight after a colon. It also subtracts from an amount, a name or a total, so `van $120 (U-Haul) - $20` is $100.
  - After `=`, or before a name or a total, the description may be a misspelled name, so the line breaks, as `budgt - van` does.

**Limits**

- A dash subtracts even from what's in the description. `hotel (3 nights) - $270` breaks, and after `van: $120`, `fuel for the van - $80` is $40. `truck total - $200` takes $200 from the total. Use a colon in place of such a dash.
- An en dash at the start of a line is a minus, and not a bullet.
- After a description with a count in it, a minus is lost, so `returned 2 lamps -$50` is $50. Put a colon before it.
- A sign or a word that the page doesn't know is ignored, so `[2 + 3] * 4` is 14, `√16` is 16, `5² + 1` is 6 and `average of $10 and $20` is $30.

### Percentages and tax

- Write percentages as `$80 + 8%`, `15% off $60` or `8% of subtotal`.
- `$800 with tax at 8%` is read as `$800 with 8% tax`. That goes for a price that's followed by "with", "and", "plus", "less", "minus", "including" or "incl.", some words, and then "at" and a percentage. So `£800 including VAT at 20%` is £800.
  - With a comma in place of the joining word, as in `$800, tax at 8%`, the line breaks, unless the percentage is a discount by itself, as in `$800, now at 20% off`.
  - After "and", "plus", "less" or "minus", a name is an amount of its own, as in `savings at 2% and bonds at 5%`. That doesn't go for a percentage, a discount, or a name that begins with tax, VAT, tip or interest.
- Otherwise "at" takes a part of the price, so `$1000 loan at 5%` is $50.

**Limits**

- "At" also takes a part in `$800 excluding tax at 8%`, which is $64, in `$800 on the card at 0% interest`, which is $0, and with a rate, as in `with interest at 5% a year`. `$1000 at 5% for 3 years` ignores the years.
- "With" adds any percentage but a discount, so `sofa $800 with 20% down` is $960. `$1000 increased by 5%` is $1,000.

### Discounts and deductions

- `$800 with a 20% discount` is $640, as it is with "20% off". Any other discount that "with", "and" or "plus" would add breaks its line, as in `$800 and $50 off` or `sofa with coupon`. Write "less" to take it off, or `+` to add it.
- **A line that begins with "less" or "minus" is a deduction,** whatever words or colon come before its amount or name, as in `less the $200 deposit` and `Less trade-in: $100`. What's already negative stays negative. "Less than" and "less expensive" are only words.
  - All of a sum is deducted, as in `Less deposits: $100 + $50`, unless the word comes straight before it. Then it's a minus for just the first amount, so `less $100 + $50` is -$50.
- **`$50 off` is negative,** if a line's only amount is money and a closing "off" comes straight after it. After `coupon: $50 off`, write `sofa + coupon` or `less the coupon`. A line that takes it away by name breaks, as `sofa - coupon` and `less coupon` do. That goes for a name that only adds such lines too. The "off" is ignored in `train $30 off peak`, in `2 pizzas $5 off` and after a rate.
- **A total doesn't add back a discount that's taken away.** A line is a discount if its name has the word discount, coupon, voucher, rebate or refund, or its plural, in any case. If a total counts a line that takes one away by its name, with a minus, "less" or "off", it skips the discount's own line and says so. Any other name stays a cost, since a deposit and its balance make the whole price.
  - `less 2 * coupon` takes the coupon away, but `less 10% of coupon` doesn't. Taking away `discounts = coupon + voucher` takes all three.

**Limits**

- A discount is a cost until it's taken away, so `coupon: $50`, `$50 off coupon` and `- $20 coupon` are each added. A subtotal straight after `coupon: $50` has that $50 in it, and `subtotal - coupon` only takes it out again. Put the coupon below the subtotal, or write `less coupon`. It also stays a cost if the total skips the line that takes it away, as it does `(subtotal - coupon) / 2`.
- A total skips a percentage on its own line, such as `10% off` or `less 10%`.
- Other wordings are ignored, so `$800, 20% discount` and `$800 reduced by 20%` are $800, and `$200 less than rent` is $200.
- Any other opening "less" deducts, even in `less scenic route $40`, or in the remark `less time with the movers` if the movers are a name. In `less 20% off $50` it's the percentage's minus, which makes $60.
- After a label, "less" only counts straight before its amount, so `trade-in: less the $100` is a cost.
- `Less total paid: $200` may add up other deductions, so it's a [typed total](#typed-totals), which a later total skips. Write `Less paid: $200`.

### Ranges

A range is an amount with a least and a most, such as a quote of `$400-$600`.

- **It's two written amounts, the smaller first,** joined by "to", by "between … and", or by a hyphen or an en dash with no spaces. Between two prices, an en dash may have spaces.
  - Units that are written once go for both ends, as in `$400-600`, `3-4 hours`, `$3.50 to $4 a gallon` and `$400-$600 CAD`.
  - So does a closing "k", "dozen", "hundred", "thousand" or "million", if the first end stays the smaller. `$1-2k` begins at $1,000, and `$500-2k` at $500.
  - Ends in different units of one kind are shown in the first's. Ends of different kinds break the line, even in `add 8% to $90`, but the dash in `$5-10%` subtracts.
  - A dash between bare numbers makes a range only before a plural, as in `20-30 boxes`, or a period, as in `2-3 a day`.
  - An end can be a fraction or one of a unit, as in `1/2 to 2 hours` or `30 min to an hour`. It can't be a name or a calculation.
  - With "to" or "between", a minus that has nothing to subtract from is its own end's, as in `-$56 to $184`. For a discount, write `$20-$50 off` or `less $20 to $50`.
- **These are no ranges:** a second amount that's no larger, a date, a time or a phone number, a bare number before a price (`room 2-$90`), and a price before a count (`$20 to 30 people`).
  - Nor is a dash whose ends a sign touches, so write `$400-$600 / 2` with spaces. `$20+$5-$10` and `between $600 and $400` break their lines. In a chain such as `$1000-$400-$600`, each dash subtracts.
  - After a word, `800-1200` is a phone number, unless it has a unit or is round figures before a plural. Two bare numbers from 1900 to 2099 are years, and one before "Street" or the like is an address.
- **A range goes wherever one amount can.** It's read before any sign, so `$1000 - $400-$600` is $400–$600.
- **Each step gives the least and the most that its two sides allow.** Adding or taking off a percentage is one step. Dividing by a range that includes zero breaks the line, and so does a range as an exponent. A total adds the low ends and the high ends, and a single figure counts in both.
- The margin shows `$400–$600`, with "to" in place of the dash if an end is negative. Ends that are equal, or that round alike, show as one figure, and one ≈ at the start says that an end was rounded. A long range takes two small lines.

**Limits**

- A spaced hyphen subtracts, so `movers $400 - $600` is -$200.
- Not every time or destination can be told from a high end, so `open 9 to 11` and `put $100 to 401k` are ranges.
- A range that comes into a line twice may leave the answer wider than it need be, but never narrower. After `movers: $400-$600`, `movers - 10% of movers` is $340–$560, where `movers - 10%` is $360–$540.

### Sizes and counts

- **Where a price names its unit,** an amount before it in another kind of unit is a size, and is ignored, so `26 ft truck at $40 a day for 3 days` is $120. That goes for names and for `*` too. An amount that the line turns into the price's unit counts, as in `420 miles at 10 mpg at $3.80 a gallon`. A size that can't be left out, as in `$40 a day * 26 ft`, breaks the line.
- **Where a price names no unit, or only "each",** a length or an area with a noun straight after it breaks the line. Write `55 inch TV $400` for a size, and `30 ft of rope at $2` for a quantity.
- **Where a price is for "each", or for an unknown word,** a weight or a volume with a noun straight after it breaks the line too, as in `750 ml wine at $12 a bottle`. The bar says what to write. Other amounts multiply such a price, as in `500 kWh at $0.30 a unit`.
- **Where a times sign would leave money times a unit, the price is for one of that unit.** So `3 days x $40` is $120, and `3 days x 8 hours x $35` is $840. That goes for names and inside a sum too. Units that can cancel do, as in `$900 * 12 days / 30 days`, and what could be a size breaks the line in either order. A product that's left a rate keeps all its units, so write `8 hours a day x $35 an hour`.
- A bare number that a size parts from its price counts only if a plural follows it, as in `2 trucks, 26 ft, at $40 a day`. `10 x 10 ft unit at $89 a month` breaks, and asks for `10 ft x 10 ft`.
- **A line that multiplies a price breaks if it would ignore a count before that price,** as `2 movers, 4 hours at $35 an hour` would. Write `2 movers x 4 hours at $35 an hour` to multiply, or `2 movers: 4 hours at $120 an hour` to describe. A count is a number with a plural after it that isn't a unit, and two words may come between them, as in "2 big strong men". Taking a part of a price or changing its currency isn't multiplying it, so `3 people, 20% tip on $45` is $9.
- **It also breaks if it's left with a rate, and would ignore an amount of what that rate is per,** as `3 nights for 2 people at $90 a night` would. Mend it in the same ways. The amount can be a name, and any length of time goes with a price for each night. With no such amount, `hotel for 2 people at $90 a night` is $180 a night.

**Limits**

- A weight or a volume multiplies a bare price. That's right for `12 gallons gas at $3.80`, but `750 ml wine at $12` is $9,000. Leave out the "at".
- A bare number can't be told from a count, so `Motel 6 at $79 a night` multiplies by 6, and `10x10 unit at $89 a month` by 100. Put a colon after the description, as in `Motel 6: $79 a night`. The 55 of `55 in TV` is bare too, so write `55 inch`.
- A number with no plural is ignored, as in `crew of 2, 4 hours at $35 an hour`. Plurals are told by their spelling, so `Motel 6 Dallas` looks like a count.

### Totals

The lines that a total *covers* are those that it goes back over. It *counts* some of them and *skips* others, and the margin says how many it skipped.

- `total` covers the section so far, `subtotal` goes back to the last total of any kind, and `grand total` goes back to the top.
- Inside a calculation, `subtotal` and `total` mean the latest such line in the section, if there is one. Later sections can call the total under `# Packing` by the name `Packing total`. That breaks if the section has no total line, or if its heading has more to it, as `# Packing (2 days)` does.
- **A total over mixed units adds the money.** Failing that it prefers rates of money, then other units, other rates, plain numbers and percentages. Between two of one rank, such as miles and hours or dollars and euros, it has no answer until you write `total in hours`. After a total in euros and `total at 1.10 dollars per euro`, `total in dollars` counts that line, and a bare `total` is the euros.
- **What's built on a subtotal is counted in one of three ways.** A part of it, such as `8% of subtotal` or `subtotal * 0.5`, is a new cost. `subtotal + 8%` and `subtotal - $20` are counted in its place. `total / 3`, `subtotal * 1.08` and `budget - total` are skipped.
  - A range is a part only if all of it is, so `10-20% of subtotal` is a new cost, and `90-110% of subtotal` is skipped.
  - A line is skipped only if the total that it's built on measures what's being totaled. So a total of money counts a cost that's built on a total of miles, hours or dollars a month. What's built on a total of money stays so through other units and their totals, so after `daily = total / 3 days`, `daily * 7 days` is skipped.
  - A share of a total never takes that total's place. If a subtotal has `Truck total / 2` in it, a total that covers both `subtotal + 8%` and the truck's own lines has no answer, and names two lines that overlap.
- **A line that only adds names is a subtotal, whatever it's called.** `both = van + fuel` is counted in place of its lines, `all in = both + $20` is counted in its place, `both / 2` is skipped, and `10% of both` is a new cost.
- **Some lines that use a name are new costs.** `12 * price` and `deposit = rent + $200` are counted as well as the lines that they name, so write a unit price as `$3 each` to keep it out of a total. `price + 8%`, an unnamed `rent + $200` and a name by itself are counted in place of the lines that they name.
- **If two lines would each be counted in the same line's place, the total has no answer, and names both,** as it does under `sofa: $800`, `sofa + 8%` and `sofa + 10%`. `subtotal + 8%` takes the place of each line in the subtotal.
  - Two sums of names that share a line are both counted, as `monday = van + fuel` and `tuesday = van + boxes` are. That doesn't go for `sofa + tax` if the tax is a percentage, or for two sums that share a subtotal.
  - Nothing takes the place of a line that the total doesn't cover, so a later section's total can count a name several times, though a grand total can't.

**Limits**

- "Total" or "sum" is the section's total even as an ordinary word, unless the line makes it a typed total or it comes after money. So `3 hours total at $90 an hour` and `lump sum - $400` use it, and a remark such as `Sam is a total pro` ends a subtotal. `total without fuel` includes the fuel.
- `total / 2` and `budget - grand total` use the last such total even if costs have come since, or if it was `total in miles`. Put a new total above them.
- Every part of a total is a new cost, even `my share: half of total` and `after discount: subtotal * 0.9`. Write `total / 2` or `subtotal - 10%`.
- `sale price: sofa - $100` is counted as well as the sofa, and a running `balance = balance - $200` is counted at each step. Write `$100 off sofa`.
- After `rent = flat + parking`, the rent is a subtotal. So `deposit = rent + $200` takes its place, and `12 * rent` is skipped, though `rent * 12 months` is a cost if the rent is a rate.

### Typed totals

A *typed total* is one whose figure you give yourself, as in `truck total: $200` or `total so far $240`. The bar calls it "totaled by hand".

- **"Total" or "subtotal" anywhere before a line's own amount makes it one.** A later total counts the lines above it instead, and says that it skipped it. After money, as in `hotel $258 total`, the word leaves the line a cost. So does one that speaks of another line, as in `tax on the total: $16`.
- It stands for the lines back to the last total of any kind, whether or not it matches them. One that's of nothing in particular, such as `total so far`, stands for the section. `subtotal: $30` is also what a later `subtotal` in a calculation means.
- **If it comes to exactly its lines, it's a subtotal,** under any heading. So `truck total + 8%` is counted in their place, and `truck total / 2` is skipped. Both ends of a range have to agree, so a single figure never matches a range.
- **If it doesn't, a total that covers a line which adds to it or takes from it has no answer, and gives both figures.** Otherwise a total counts its lines, and nothing that's built on it takes their place.
- One that's made of names, such as `truck total = hire + fuel`, is a subtotal of just those lines. If it's called `subtotal` or `total`, or `truck total` under `# Truck`, that's so only where it just adds names. With any other formula it's compared with the lines above it, so `subtotal = hire + 25%` is skipped.
- With no lines of its own it's a cost, unless it repeats something: a total in its section with the same label and amount, an earlier section by its heading and amount, the last total, the section so far, all of several sections, or what's left of the last costs. Two with different labels are never one just because their amounts match. A bare `subtotal:` has no label to differ by.
- **Where typed totals in a row, counted from the first, come to exactly the lines above them, none of those is a new cost.** Only words, blank lines and marked lines may come between them. Any after those, or in a row that doesn't come to its lines, go by the rule above. Each is compared with all the lines that they share, so to add tax to one, put it under its own lines.

**Limits**

- A cost with "total" before its amount is skipped if there are costs above it, as `Total Wine $30` and `hotel 3 nights total $258` are. Write `$30 at Total Wine`. So is a quote such as `Allied total: $900`, and any line that names it, so give quotes their own section.
- A subtotal in other words is counted as well as its lines, as `$200 total`, `Totals: $200` and `truck sum: $200` are.

### Lines that aren't counted

Write `(not counted)` on a line that you won't pay, such as a budget. That line is then *marked*.

- The mark can be in any case, with any spacing, anywhere in a line. In a comment or a heading, or without its brackets, it's only words.
- **A marked line is no cost.** No total adds it, takes its units from it or says that it skipped it, and a typed total is compared with its lines without it. It takes no other line's place and takes no discount away, so under `sofa: $800` and `sofa + 8% (not counted)`, the total is $800.
- **Otherwise it's read as if the mark had been deleted.** It has its answer, in gray, and its name, so `box (not counted) price: $2` names `box price`.
- **The mark is for its own line only.** After `piano: $200 (not counted)`, the lines `2 * piano`, `both = van + piano` and `piano` are each counted. Nothing takes a marked line's place, so `piano + 8%` and `piano + 10%` are both counted.
- **A marked total is still a total.** The next subtotal begins after it, and `quote total / 2` is skipped. If it would have been counted but for its mark, a line that only names it is counted, as `movers: quote total` is.
  - No other typed total goes by a marked one's figure, so it can't be repeated. In a row of typed totals it stands for any run of lines that the others leave exactly, so marking one doesn't make costs of the rest.
- **No total waits for a marked line that's broken,** unless the line may be a total, as `quote total: $9,00 (not counted)` may. Then a subtotal that would cover it waits, and a typed total that it could affect is in doubt. A marked line that totals the lines above it, as `total / 2 (not counted)` can, ends a row of typed totals, and leaves that row in doubt while it's broken.

**Limits**

- What's left of a marked budget is a cost, so mark `left = budget - van` too.
- A multiple of a marked sum of names is skipped, as `24 * kit` is after `kit = box + tape (not counted)`.
- A typed total after a marked one is skipped if it matches some of the costs above by chance.

### The page

- Names are offered as you type, and Tab takes one. Enter takes one once you've used the arrows, or after a sign in a line that can't be read as it stands. Otherwise it begins a new line.
- "Copy with answers" writes each answer after its line as a comment, so the copy still works as a note.

**Limits**

- That copy leaves out the warnings. A total that skips a line is copied as a plain figure, and a broken line has no remark. A copy that's pasted back and copied again has both answers.
- Enter takes a name even if that doesn't mend the line, so under `Day 1: $20`, it turns `2 movers, 4 days at $35/day` into `… $35/Day 1`.
- Undo can run two versions of a note together, if another tab has edited it since you pasted over all of it.
- A name can have 10 words, a line about 250 amounts, and an opened file 100 kB.
- The whole note is worked out at each key. That took about 25 ms for 115 lines, and 100 ms for 500. A section with a running `total` after each of a thousand costs takes seconds.

## The proofs in detail

Each rule in bold must always hold, and under it is the part that's proved. Two gaps go for all of them:

- Reading a line is only tested, with one exception below. That takes in digits, signs, dates, units, currencies, ranges, names, the mark, which words count, which lines a total covers, and which lines are typed totals or sums of names.
- The proofs are about the answers that are given. That a line gets an answer whenever it should is only tested, and no proof rules out a panic.

**Each answer is what its line's formula makes of the answers above it.**
- Proved: that rule, and that deducting an amount keeps its units and never leaves it positive. It changes just the sign, or nothing if the amount is negative already.
- Only tested: that a leading minus, as in `-$20` or `$20 off`, makes its amount negative; that `in km` and the like run the conversion that's proved below; what each deduction deducts; and its low end for a range that crosses zero.

**Decimal amounts add up exactly.** Every amount is a fraction, and an answer that's rounded for the margin begins with ≈.
- Proved: adding, subtracting, multiplying and dividing amounts is exact, and each end of a total is the exact sum of that end of the lines that it counts.
- Proved of percentages: `+ 8%`, `- 8%` and `8% off` change an amount by exactly that share and keep its units. `8% of` and `as % of` are exact too.
- Proved of rates: with "at", a rate of one unit per another kind multiplies an amount of what it's for, and divides an amount of what it gives. "For" multiplies.
- Proved of conversions: converting keeps the amount and what it measures, and any unit converts to any other of its kind. `rent per week` keeps a monthly rate, and temperatures follow F = 9/5 C + 32. The number that's shown is the amount over the size of its units.
- Proved of writing: without ≈, the sign, digits and point read back as exactly that number. With ≈, they're off by at most half of the last place shown. That goes for each end of a range, and the low one comes first.
- Only tested: the size of each unit, including that 1% is a hundredth; powers and "rounded"; "at" with a bare price, an area, several units or a rate such as hours a day; and in writing, the units' names, exponents, where commas go, how many places are kept, and that an exact figure has no ≈.

**Wherever the real figures fall within their ranges, a line's true amount is between the ends of its answer.**
- Proved: no amount's low end is above its high end.
- Proved of each step that adds, subtracts, multiplies, divides, or adds or takes off a percentage: its answer runs from exactly the least to exactly the most that its two sides allow. Dividing fails if the divisor includes zero. "At", "for" and conversions are proved of ranges in the cases above.
- Only tested: powers and "rounded", and the steps taken together over a whole note.
- For a total, the rule holds only while it counts the same lines. A real figure could make it count others, by being a part of a subtotal or by matching a typed total.

**Quantities that don't belong together are never added.**
- Proved: `+`, `-`, "off" and totals succeed only if the amounts measure the same thing, except that a percentage may be added to anything or taken from it. Two single units belong together just when the table of units gives them the same kind, and none belongs with a plain number.
- Proved: a product or a quotient has the right powers of length, time, each currency and so on. The exception is money times a unit, which a line with a times sign never has for its answer. It becomes the same figure in that currency.
- Only tested: that table, which unit of a kind a product is shown in, whether hours a day cancel, at which step a product becomes plain money, and when "each" and % drop out.
- The rule doesn't apply to a currency or a unit that the page takes for a word.

**A broken line blanks only the answers that depend on it.** A line depends on those that it names. A total depends on every line that it covers except other totals and marked lines, though a subtotal depends on a marked line with no answer that may be a total.
- Proved: a line waits if, and only if, it depends on a line that's broken or waiting, or it has a total that's in doubt, as the next rule explains. That the line it waits for has no answer is checked on every call.
- Proved: editing other lines doesn't change a line's answer, so long as it and the lines that feed it are read as before. Any typed total or sum of names among those has to stand for the same lines.
- Proved of reading: given the same names and totals above it, a line is read as before, and leaves the same names and totals, unless a line that it mentions has changed its units or lost its answer.
- Only tested: which totals are in doubt, finding the lines that a line mentions, that a line which mentions a broken one waits or keeps its answer, and those two proofs taken together over a whole note.

**While a cost's line is broken, every other answer is either as it was or blank.** So a total waits whenever a broken line could change it, even from another section.
- A typed total keeps its own figure, but is in doubt if a broken line could decide what it stands for or repeats. A total that covers it, or covers a line that's built on it, then waits, even in a plain bill of typed totals. It doesn't wait if it's of another kind of thing, or if nothing that it covers could be repeated and none of those lines adds to a typed total that may not match. A broken line straight after a typed total may be the rest of its row.
- A line with no answer may or may not turn out to be a total, or to give a name. Whatever would differ waits for it. So while `size` is broken, the subtotal after `truck total: size at $40 a day` waits, and after `total +` under `# Truck`, so does a later `Truck total`.
- This rule is only tested, by breaking each line of generated notes. A line that was already waiting for a second, garbled line can on rare occasions get an answer.

The next four rules are about totals, and share a gap. **Which lines a typed total stands for is mostly only tested,** and the proofs take it as given. That includes whether it matches its lines, shares them with other typed totals, repeats one, or is a new cost.

**A total never counts a marked line, and changing that line's figure changes no total unless another line names it.**
- Proved: a marked line is never among those that a total counts, even if the total's own line names it, as `budget - total` does. A line that's counted can still add it by name.
- Proved: a marked line that has an answer feeds only the lines that name it.
- Only tested: that its figure has no effect on what a typed total stands for, that it's never said to be skipped, and that it has no say in the units of a total whose own line names it.

**A total never counts a subtotal twice, whether the page worked it out or you typed it.**
- Proved: a total counts only lines that it covers, and only those of its kind. It never counts a line along with one that's built on a total of it, such as `subtotal + 8%`, nor two lines that are built on totals of the same line.
- Proved: it never counts `price` along with an unnamed `price + 8%`, or `van` along with `both = van + fuel`.
- Proved: a typed total stands for each ordinary, unmarked cost of its kind that it covers. That isn't proved if the typed total is made of names or of another total, or has an earlier total's label.
- Only tested: whether a named line such as `deposit = rent` is a new cost, and that two lines never take the same line's place.
- The rule doesn't apply to a part of a total, which is a new cost, or a subtotal that isn't read as one.

**A total never leaves out a cost, even one that was worked out from a total of some other kind of thing.**
- Proved: each cost of its kind that it covers is counted, or is added whole into a line that's counted, or is a discount that such a line takes away. So `12 * price` and `total / 2` never stand in for their lines. That goes for these costs:
  - An unmarked line that's built on no total of that kind.
  - A part of a total, such as `8% of subtotal`.
  - One total with something added or taken off, such as `subtotal + 8%`. If that total is typed, it has to be one that's proved above to stand for some cost.
- Only tested: a line that adds to any other typed total or to a sum of names, a line that only names a marked total, and choosing the units of a total that doesn't give them.
- The rule doesn't apply to a line that multiplies a total or a sum of names, a cost that's read as a typed total, or one whose price isn't read as money.

**A total never adds back a discount that one of its lines took away.**
- Proved: a total never counts a discount along with a later line that takes it away by its name, as `less coupon` does unless the coupon is negative already, or that names a line which does.
- Only tested: which names are discounts, that one stays out when the line that took it away is counted only by way of `subtotal + 8%`, and that a typed total is matched without it.

**A size never multiplies a price that's for a different kind of unit.**
- Proved: with "at", an amount in one unit goes with a price per one unit if, and only if, the two units measure the same thing. Money and percentages aren't sizes.
- Only tested: finding the size in a line and leaving it out, the other ways to multiply, and prices with several units.

It's also proved that saving or deleting a note leaves the notebook's other notes as they were. Storage itself, completion, pointing and the rest of the page are only tested, in Chromium. The colors were checked by eye.

## The code

    stet run --watch    # shows each change that you save
    stet test           # also needs Chromium
    stet prove
    stet release        # writes the site to site/dist

It's all in site/src. The first three folders have no vars or views.

| Folder | What it does |
|-|-|
| amounts | Exact numbers, ranges, units, and arithmetic on them |
| reading | Turns each line into a formula. lines.stet lists the steps in order: tokens, the label, pieces, the calculation and its refusals, rival readings, and the kind of total |
| sheet | Works out the formulas and totals, starting from `calculate` in sheet.stet, and explains the answers. typed_totals.stet decides what a typed total stands for |
| editor | The paper, the margin, completion and the bar that shows the working |
| notes | Saving, listing and sharing notes |
| guide | The Guide |

In the code, a marked line `is_uncounted`, and a *highlight* is a stretch of a line that was used in reading it. Tests are beside the code that they test, and wordings.tests has notes that use several rules at once.

Four files in sheet are only for proofs. derivation.stet says how an amount was worked out, fair_totals.stet and fair_typed_totals.stet what a total has to be, and independence.stet what a broken line leaves alone. So are fraction.stet and proofs/ in amounts, which show that the ends of a range are enough to go by. Keep these, and the tests' models, apart from the code that they check, even where they look like copies of it.

The page uses Stet's look, icons, combobox, dialog, menus, toasts, tooltips and the file button from uploads. It leaves out these parts:

- extra/code_view's `CodeField` colors by a language's syntax, and has no margin for answers. Here a word's color depends on the lines above it.
- extra/panes and extra/data_table would separate the answers from the text, and each has to stay level with a line that may wrap.
- extra/undo isn't needed, since the textarea has the browser's own Undo.
