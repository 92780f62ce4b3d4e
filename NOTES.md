# Notes

## Rules that must always hold
1. Every module that I'm quoted has a place in a rack that I'm quoted, and the supplies cover all the power that's drawn.
2. A code with an unknown or incompatible option gets no price, and I'm told where in the code the option is.
3. I never pay for a part that came included with an option, and I get every part that my options require.
4. No discount ever reduces the copper surcharge.
5. The net price is what the lines add up to: hardware, then charges, then each discount on what the last one left, then copper.
6. Every line of a quote names the characters of the code that caused it.

## Other rules
- A code has to match the catalog exactly, in its case and its separators. Nothing is trimmed.
- Of several faults in a code, the leftmost unknown one is reported, and incompatibilities only after that.
- One option's included part meets another option's requirement.
- An included part carries the copper surcharge, once.
- There's no credit for copper below the catalog's base price. The surcharge is then zero.
- Percentage charges don't compound: each is a share of the hardware total alone. Discounts do, and they cover the charges too.
- The supplies feed one bus for the whole controller, with no reserve, so a rack may have no supply in it.
- An option with a percentage charge above 0% can be chosen only once in a code.
- If an ordered part can't be housed, the code is refused at the rightmost option that brings it. If no supply may be added, or only the supplies leave no room, it's refused at the rightmost option that draws power. An option counts even if its part came included with another.
- Each charge, each discount and the surcharge is rounded once, to the cent, with halves going up.
- A quote whose numbers don't fit in 64 bits is refused. A rack or supply whose price wouldn't fit just loses to one whose price does.
