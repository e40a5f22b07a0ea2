# Reviews

## 2027-01-08, of c1346d3

Three bugs, none of them in the arithmetic. "Case 1" is RE-2027-014, in site/src/reading/test_files.

**Tried,** on the built page in Chromium:

- 5,100 random UBL and CII invoices with up to three faults, against a separate model in exact fractions, with returns, ties and amounts in the billions. Each lone fault was one mistake with the right cost, and the costs and the booking's columns always added up. The amount due and every booking row matched, unless a basis was taken as stated (question 2).
- Every credit-note type, a payee, odd Skonto codes and number forms, markup in names, and a file cut short, doubled or in an envelope.
- Files near 2 MB, with 6,000 wrong lines or an attachment, which open in under three seconds. Booking at widths from 320 to 1920 pixels. Eighty rewrites of a copy while clicking its figures.

### Bugs, worst first

1. **A ZUGFeRD invoice's sub-lines are counted twice, and an honest supplier is blamed.**
   - Input: a CII invoice at 19% with three lines. Line 1 is an assembly at 300,00, with `<ram:LineStatusReasonCode>GROUP</ram:LineStatusReasonCode>` after its LineID. Its parts, lines 1.1 at 100,00 and 1.2 at 200,00, have `<ram:ParentLineID>1</ram:ParentLineID>` and the code DETAIL. The sum of the lines is 300,00, and 357,00 is due.
   - Right: it adds up, or is refused with a reason, as a UBL file with a SubInvoiceLine is. In ZUGFeRD's EXTENDED profile, GROUP and INFORMATION lines go into no total. (That's from memory, as the standard wasn't at hand.) README.md says that the page reads ZUGFeRD, and excepts no profile.
   - Seen: "One mistake", with "“Line 1 net” seems to have been left out", and no warning. The letter tells the supplier that 714,00 € is due instead of 357,00 €, and Booking sums to 600,00 / 114,00 / 714,00. Likewise, case 1 with a copy of line 20 marked INFORMATION gets two mistakes, and 664,95 € for 540,00 €.

2. **Of a batch of files, the later ones' tabs are hidden, mistakes and all.**
   - Input: in a window of 1366 × 768, drop ten copies of case 1 at once, named Rechnung-2027-001.xml to -010.xml. The eighth asks for 640,00.
   - Right: the open invoice's tab is in view, and the clerk can see that there are more tabs, and get to them. README.md says "Each gets a tab", and only its tab shows that the eighth is wrong.
   - Seen: the sample's tab and five green ticks, the last with its name cut off, above "This invoice adds up". That's the verdict on the tenth, whose tab is out of sight, like the eighth's. There's no scrollbar, arrow or count, and a mouse's wheel doesn't move the tabs, though scrolling sideways does. On a phone, the first file's name is already hidden.

3. **UTF-16 without a byte order mark is refused as not being text.**
   - Input: case 1 after `<?xml version="1.0" encoding="UTF-16LE"?>`, saved in that encoding, which has no mark. UTF-16BE does the same.
   - Right: it adds up, as it does with a mark. README.md says "A file whose bytes are UTF-8 or UTF-16 is read as that".
   - Seen: "This isn't a text file, so it can't be XML."

### For the owner to decide

These follow README.md or a ticket, or nothing rules them out, but each could hurt. The first three use a line of 2.500 pieces at 18,60 per 100, at 19%.

1. **Should a percentage without a basis be shown, or warned of?** It counts as a flat sum, and the percentage appears only in the XML. With the line charged per piece, less 10% stated as 4.650,00, the summary, the letter and Booking all give −4.980,15 € with no warning. At 10% it would be 498,02 €. And 10% of 1.000,00, stated as 10,00, "adds up".
2. **Should the letter and Booking say that they rest on a basis that's taken as stated?** Only the summary does. Charge the line per piece, add a flat 12,00, and then take 10% off on 46.512,00. The letter says that −4.967,30 € is due, where the supplier would come to 510,87 €. With one wrong line and one that's only mistyped, the basis of a discount on the whole invoice can go unchecked too.
3. **Should a base quantity that's only on CII's gross price count, or be warned of?** Take it off the net price in case 1. The page still shows "List price 20,00 € less 1,40 € per 100", but blames the supplier and recomputes 47.407,88 € for 540,00 €.
4. **Should a rounding amount have a limit?** With 119,00 gross and 500,00 of rounding, 619,00 € "adds up", and the summary doesn't mention it. Booking sums to 119,00.
5. **Should the types 502 and 503 be refused too?** From memory, newer code lists have them as credit notes. Case 1 with either is shown as an invoice that asks for 540,00 €, and so is a pro forma invoice, type 325.
6. **Should a charge of over 100% be read?** A holiday surcharge of 125% on 8 hours at 60,00 gets the file refused. README.md doesn't give this limit.
7. **Should payment terms keep their line breaks?** "Rate 1: 300", with "240 bis 1.3." on the next line, shows as "Rate 1: 300 240 bis 1.3.".
8. **Should a reload ask before it drops an edited copy,** as Close does?

The two limits that count too many mistakes are as README.md says, and the owner has already accepted them.
