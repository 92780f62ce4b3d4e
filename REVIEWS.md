# Reviews

## 2027-01-07, at 7ee5618

**No bug found.**

### For the owner to decide

Each of these was seen, and could hurt a user, though it may be what you want. Copper is at 9.20, and the catalog is the example unless it says otherwise.

1. **Listing one more supply can raise a price or refuse a controller, with no warning.** One weak supply, or a fifth model, puts even a small controller beyond README.md's limit for an ordinary order, though that supply is never chosen. Should the limit be wider, or the quote say that it was passed?
   - RC5-C2A-MMMM-00 costs 4907.06. Add a 7.5 W supply of one slot at 60.00 to the catalog, and it costs 4936.68, with the same supply as before and dearer racks. Adding supplies of 100, 150 and 200 W, of two slots at 500.00, does the same.
   - Case 8 of the ticket on the cheapest racks (c93e200) costs 3395.00. Add a 20 W supply of one slot at 100.00, and it's back at 3800.00.
   - As in that ticket's case 5, a 4-slot rack holds a 1-slot module of 100 W, and no rack may be added. It gets supplies of 75 and 30 W, and costs 375.00. Add a 12 W supply of one slot at 70.00, and it's refused: `there's no room for "12 W supply"`.
2. **A trade-in with a point between its thousands is taken as a thousandth.** For acme, RC5-K1D-DRDX-1B with `--trade-in 1.000` gets 1.00 off, and with `1.250` gets 1.25 off. Both exit with 0. NOTES.md allows that, but the ticket and README.md say that anything beyond two decimal places exits with 2. The CSV doesn't show the amount offered, so the slip is easy to miss. Should a third decimal be refused even if it's 0?
3. **If an option is given twice, the first is dropped with no warning.** With `1 RC5-K1D-XXXX-00` in more.txt, `--order examples/order.txt --order more.txt` prices that one controller at 853.85, leaves out the other ten, and exits with 0. Likewise `--trade-in 100 --trade-in 50` takes off 50.00, and the second `--customer` wins. Many commands do so, but neither README.md nor NOTES.md says it. Should it exit with 2?
4. **A trade-in stops at the copper surcharge** (NOTES.md, question 1). For acme, RC5-K1D-XXXX-00 with `--trade-in 700` costs 3.85, where the ticket's words give 0.00. SPEC.md supports the program.
5. **A caller's `match` on the four old cases of `Basis` no longer compiles** (NOTES.md, question 2), though the ticket says that a program with no trade-in needs no change.

### What was tried

- About 9,700 random catalogs, each with a code, quantity, discounts and trade-in, against a separate model that tries every mix of racks and supplies. They had up to 16 modules, many ties, and included, free and ruled-out parts. Every total and parts list agreed, as did which codes are refused.
- All 9,216 well-formed codes of the example catalog in one order. Just the incompatible ones were reported, each at the right position. Also codes that are cut short, too long, not ASCII or not UTF-8.
- Trade-ins at, and a cent above, what the discounts leave, at the limit of 64 bits, and in some 25 odd spellings.
- Catalogs with repeated keys, unknown fields, odd and huge numbers or control characters, and ones that are cut short or doubled.
- Orders with odd quantities, byte order marks and line endings, cut short, through a link, and piped in from the program's own CSV. Codes with commas and quotes in the CSV, and a full disk.
- The library, from another project, with a trade-in on a split and reordered order.
- Size: a million entries of a million controllers each take 1.6 s, and the CSV adds up to the total. The slowest of 300 codes at the search's limit took 0.16 s. That time is paid for each different code, so a thousand different codes of 32 modules, with case 8's parts, take 18 s.

## 2027-01-07, a second review, at 23d7952

**No bug found.**

### For the owner to decide

These add to the five points above, with the same copper price and catalog. Each was seen, and none gives a warning.

6. **A new supply is offered for every voltage until an option rules it out.** Add a "20 W supply, 230 V AC" of one slot at 100.00 to the parts, and change nothing else. RC5-C1D-XXXX-00, a 24 V DC controller, is then quoted with that AC supply, at 901.93. That follows the catalog, since option D can only list the supplies that it forbids. Should an option be able to list the ones that it allows?
7. **A test or coating that two groups offer is charged twice.** Copy the testing group under another name, with the prefix `-`. RC5-C1A-XXXX-0B-B then has two lines for "48-hour burn-in", of 37.20 each. With `"repeat": 2` instead, RC5-C1A-XXXX-0BB is refused. NOTES.md says that such an option can be chosen only once in a code, but that only holds within a group. A `not_with` prevents it. Should README.md say so?
8. **A seventh rack model, or one module of five slots, brings back the fault of a kit that has room.** These are the other sides of point 1's limit, which the ticket (c93e200) allows.
   - That ticket's case 3 costs 30.00. List five more racks, of 10 to 14 slots at 900.00, and it's charged another 3-slot rack, and costs 110.00. With four more, it still costs 30.00.
   - A kit includes a 6-slot and a 5-slot rack, listed in that order, and its modules take 5, 3 and 3 slots, so they fit. It's charged a third rack, or refused if none may be added. With the racks listed the other way round, nothing is added.
9. **Point 2 applies to the catalog's prices too.** With the starter kit's price written as `1.250` or `"1.250"`, the kit costs 1.25, and RC5-K1D-DRDX-1B costs 732.04. README.md says that prices have up to two decimal places.

### What was tried

- About 43,000 random catalogs, each with a code of 17 to 45 modules, since the first review stopped at 16. They had many ties, tight kits, supplies that take no slots and accessories that draw power.
  - The 29,000 within the search's limit agreed with a separate exact model, in their parts and in which were refused.
  - The rest printed just what the program printed before it had the search (41b5648). So did every quote whose parts hadn't changed, and no code lost its price or got dearer hardware.
  - All printed just what the program printed before it had the trade-in (abd6ef6).
  - Each printed layout was read back. It held just the quoted racks, modules and supplies, and no rack was overfull.
- Names in the printed quote that are empty or wide, have escapes or direction marks, or imitate a "Net price" row. Codes of spaces, and codes that look like options.
- Catalogs with nulls, numbers in quotes, values of the wrong kind, a key repeated through an escape, and other encodings. Odd copper prices, customers and arguments, folders in place of files, and a closed standard output.
- Orders in UTF-16, with carriage returns alone, joined from two files, or with look-alike or invisible characters. Each was refused at the faulty line.
- The library from another project, with a catalog built in code, and half a cent of surcharge.
- README.md's warning about an input pack, which is true, and which the owner has settled. A rack's row lists a part's included and charged units apart, as in `1 DI-16, 1 DI-16`, but they add up.
- Size: a thousand different codes against 10,000 parts take 1.2 s. Each of these takes under 0.5 s: 200,000 faulty lines, 200,000 printed rows, 200,000 customers, a line of 20 MB, a billion included racks, and 400 billion modules.
