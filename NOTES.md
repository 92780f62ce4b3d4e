# Notes

## Rules that must always hold
1. Every module that I'm quoted has a place in a rack that I'm quoted, no rack is overfull, and the supplies cover all the power that's drawn.
2. A code with an unknown or incompatible option gets no price, and I'm told where in the code the option is.
3. I never pay for a part that came included with an option, and I get every part that my options require.
4. No discount ever reduces the copper surcharge, not even a trade-in.
5. The net price is what the lines add up to: hardware, then charges, then each discount on what the last one left, with any trade-in last, then copper.
6. Every line of a quote names the characters of the code that caused it.
7. An ordinary controller, as README.md defines it, gets the racks and supplies with the lowest list price, even if its quote is then too large, and isn't refused for lack of room if any would do. Unless that way is too large, a controller of any size that README.md's quick rule would price is priced, and its hardware total is no higher. If cheaper racks and supplies would do, or a controller that's refused for lack of room would fit, I'm warned.
8. Splitting, merging or reordering an order's entries never changes its total, or how many of each part it delivers.
9. Every controller in an order has just the parts, layout and copper surcharge that its code gets alone.
10. An order is priced whole or not at all, and I'm told every faulty line.
11. A trade-in never takes off more than I offered or makes a price negative, and a larger one never gives a higher price.
12. I never get a quote from a flag that's given twice, or from a price or a trade-in that's written with more than two decimals.

## Other rules

### Codes
- A code has to match the catalog exactly, in its case and its separators. Nothing is trimmed.
- Of several faults in a code, the leftmost unknown one is reported, and incompatibilities only after that.
- An option with a percentage charge above 0% can be chosen only once within its group.

### Racks and supplies
- The supplies feed one bus for the whole controller, with no reserve, so a rack may have no supply in it.
- If the added parts are those that the quick rule finds, so is the layout.
- Beyond the limit for an ordinary controller, a tie in price goes to the models that the catalog lists first.
- A rack's row lists a part's included and charged units apart, as in `1 M1, 2 M1`.
- If the ordered parts can't be housed, the code is refused at the rightmost option that brings the first of them to find no room in the options' own racks, widest first. If no supply may be added, or only the supplies leave no room, it's refused at the rightmost option that draws power. In the second case it names the last supply in the catalog that may be added. An option counts even if its part came included with another.
- A code that's refused because no supply may be added gets no warning, since more room wouldn't help it.
- A warning is printed even if the quote can't be written.

### Prices
- Each charge, each discount and the surcharge is rounded once, to the cent, with halves going up.
- An included part carries the copper surcharge, once.
- There's no credit for copper below the catalog's base price. The surcharge is then zero.
- A volume step of 0% has its line in the quote, and so does a trade-in above 0 that finds nothing left to take off.

### Written numbers
- In a price or a trade-in, the digits after the point are counted as written, up to any exponent. So 1.250e3 is refused, while 1.25e3 is 1250 and 1e2 is 100.
- The catalog's whole numbers, such as a volume step's `from`, are written with no point or exponent, so 10.0 is refused.

### An order's lines
- A malformed line is a fault even if the order has no entries besides, so that exits with 1 and not 2.
- A quantity may have leading zeros. If nothing follows its space or tab, the code is empty, and is refused like any other.
- Bytes that aren't UTF-8 are a fault of their own line, and don't make the order unreadable. A carriage return only ends a line if a line feed follows it.

### Numbers that don't fit in 64 bits
- A quote is refused as too large if its numbers don't fit, even if a trade-in would make them fit. A rack or supply whose price wouldn't fit just loses to one whose price does.
- For the command, and in any order, even with `--csv`, the watts that a controller draws and is given have to fit too. The library's `quote` can still price such a code.
- An order's line is too large if one controller's quote is, with the volume discount that all the well-formed lines reach, refused or not. If only a total or a part's units don't fit, the order is too large, and no line is blamed. Totals only have to fit after any trade-in.
- A quote or an order that's too large gets no warning.
- A trade-in whose own cents don't fit exits with 2.
