# Notes

## Open questions
1. **Should a controller beyond the limit get a warning if it's too large for 64 bits?** It gets none, and nor do the lines of an order whose totals are too large, since there's no quote to check and no lack of room. With prices that large, though, the best racks and supplies might give a quote where the quick rule's don't.

## Rules that must always hold
1. Every module that I'm quoted has a place in a rack that I'm quoted, no rack is overfull, and the supplies cover all the power that's drawn.
2. A code with an unknown or incompatible option gets no price, and I'm told where in the code the option is.
3. I never pay for a part that came included with an option, and I get every part that my options require.
4. No discount ever reduces the copper surcharge, not even a trade-in.
5. The net price is what the lines add up to: hardware, then charges, then each discount on what the last one left, with any trade-in last, then copper.
6. Every line of a quote names the characters of the code that caused it.
7. Within README.md's limit for an ordinary order, no cheaper racks and supplies would house and power my order, and it isn't refused for lack of room if any would. The cheapest way by list price wins, even if its quote is then too large.
8. At any size, a code that README.md's quick rule would price is priced, and its hardware total is no higher, unless rule 7's way makes its quote too large.
9. Splitting, merging or reordering an order's entries never changes its total, or how many of each part it delivers.
10. Every controller in an order has just the parts, layout and copper surcharge that its code gets alone.
11. An order is priced whole or not at all, and I'm told every faulty line.
12. A trade-in never takes off more than I offered, and never makes a price negative.
13. A larger trade-in never gives a higher price.
14. I never get a quote from a flag that's given twice, or from a price or a trade-in that's written with more than two decimals.
15. If cheaper racks and supplies would do, or a controller that's refused for lack of room would fit, I'm warned.

## Other rules
- A code has to match the catalog exactly, in its case and its separators. Nothing is trimmed.
- Of several faults in a code, the leftmost unknown one is reported, and incompatibilities only after that.
- One option's included part meets another option's requirement.
- An included part carries the copper surcharge, once.
- There's no credit for copper below the catalog's base price. The surcharge is then zero.
- Percentage charges don't compound: each is a share of the hardware total alone. Discounts do, and they cover the charges too.
- The supplies feed one bus for the whole controller, with no reserve, so a rack may have no supply in it.
- An option with a percentage charge above 0% can be chosen only once within its group.
- If the added parts are those that the quick rule finds, so is the layout. Beyond the limit, a tie in price goes to the models that the catalog lists first.
- If the ordered parts can't be housed, the code is refused at the rightmost option that brings the first of them to find no room in the options' own racks, widest first. If no supply may be added, or only the supplies leave no room, it's refused at the rightmost option that draws power. In the second case it names the last supply in the catalog that may be added. An option counts even if its part came included with another.
- Each charge, each discount and the surcharge is rounded once, to the cent, with halves going up.
- A quote whose numbers don't fit in 64 bits is refused. A rack or supply whose price wouldn't fit just loses to one whose price does.
- A code that's refused because no supply may be added gets no warning, since more room wouldn't help it.
- A warning is printed even if the quote can't be written.
- A malformed line is a fault even if the order has no entries besides, so that exits with 1 and not 2.
- A quantity may have leading zeros. If nothing follows its space or tab, the code is empty, and is refused like any other.
- Bytes that aren't UTF-8 are a fault of their own line, and don't make the order unreadable. A carriage return only ends a line if a line feed follows it.
- A line is too large if one controller's full quote is, its watts included, even with `--csv`. That's judged with the volume discount that all the well-formed lines reach, refused or not. If only an entry's total or a part's units don't fit, the order is too large, and no line is blamed.
- A volume step of 0% still has its line in the quote.
- Like the catalog's other whole numbers, a step's `from` is written with no point or exponent, so 10.0 is refused.
- A trade-in above 0 has its line even if nothing is left to take off.
- A code whose quote is too large without a trade-in is refused with one too. An order's totals only have to fit after it.
- In a price or a trade-in, the digits after the point are counted as written, up to any exponent. So 1.250e3 is refused, while 1.25e3 is 1250 and 1e2 is 100.
- A trade-in whose cents don't fit in 64 bits exits with 2.
