# Notes

## Open questions
- **Should the cheapest way lose if the rest of its quote wouldn't fit in 64 bits?** It doesn't. Racks and supplies are chosen by list price alone, so if the cheapest way has a rack with hundreds of trillions of kilograms of copper, or a supply of as many watts, the code is refused as too large, even if the quick rule's way could be priced. Rules 7 and 8 can't both hold there, and this keeps rule 7.

## Rules that must always hold
1. Every module that I'm quoted has a place in a rack that I'm quoted, no rack is overfull, and the supplies cover all the power that's drawn.
2. A code with an unknown or incompatible option gets no price, and I'm told where in the code the option is.
3. I never pay for a part that came included with an option, and I get every part that my options require.
4. No discount ever reduces the copper surcharge.
5. The net price is what the lines add up to: hardware, then charges, then each discount on what the last one left, then copper.
6. Every line of a quote names the characters of the code that caused it.
7. Within README.md's limit for an ordinary order, no cheaper racks and supplies would house and power my order, and it isn't refused for lack of room if any would.
8. At any size, a code that README.md's quick rule would price is priced, and its hardware total is no higher.

## Other rules
- A code has to match the catalog exactly, in its case and its separators. Nothing is trimmed.
- Of several faults in a code, the leftmost unknown one is reported, and incompatibilities only after that.
- One option's included part meets another option's requirement.
- An included part carries the copper surcharge, once.
- There's no credit for copper below the catalog's base price. The surcharge is then zero.
- Percentage charges don't compound: each is a share of the hardware total alone. Discounts do, and they cover the charges too.
- The supplies feed one bus for the whole controller, with no reserve, so a rack may have no supply in it.
- An option with a percentage charge above 0% can be chosen only once in a code.
- If the added parts are those that the quick rule finds, so is the layout. Beyond the limit, a tie in price goes to the models that the catalog lists first.
- If the ordered parts can't be housed, the code is refused at the rightmost option that brings the first of them to find no room in the options' own racks, widest first. If no supply may be added, or only the supplies leave no room, it's refused at the rightmost option that draws power. In the second case it names the last supply in the catalog that may be added. An option counts even if its part came included with another.
- Each charge, each discount and the surcharge is rounded once, to the cent, with halves going up.
- A quote whose numbers don't fit in 64 bits is refused. A rack or supply whose price wouldn't fit just loses to one whose price does.
