# Reviews

Each is of the page as it was then. What still holds is under Limits in [README.md](README.md).

## 2027-01-08, second review, of 3920b6d

Two more bugs, neither in the arithmetic. The code hasn't changed since the first review, below, so its bugs are still open too. "Case 1" is RE-2027-014, in site/src/reading/test_files. What's said of the standards is from memory.

**Tried,** on the built page in Chromium, where the first review didn't look:

- 4,689 random invoices in the page's own format, with slips, misprints, returns and missing groups, against a separate model. The amount due always matched, and the costs added up. So did each wrong figure's shares, on the quarter where I clicked them all. Seventeen got more mistakes than were made, each with three faults or more. The three that I read were the limit that README.md names.
- Optional parts of UBL and CII, such as several payment terms, a direct debit, a corrected invoice, list prices and repeated line numbers.
- The letter in both languages, the clipboard, and the email link with hostile addresses. Undo, Download and reopening, a file replaced under its name, a folder, and a drop onto the editor or the letter.
- Clicking every amount of two invoices in eight window sizes. Long invoices by wheel and by keyboard, copying Booking's rows, and printing.
- The working, the letter and "Show all" with 5,000 mistakes, and viewing and editing files of up to 1.9 MB, also on one line. No step took two seconds.

### Bugs, worst first

1. **Of several due dates, the first is shown as "Payable by", and the rest are dropped.**
   - Input: case 1 in CII, with a second SpecifiedTradePaymentTerms before its own, as ZUGFeRD's EXTENDED profile allows. The new one offers Skonto. It has a DueDateDateTime of 20270111, and an ApplicableTradePaymentDiscountTerms with a CalculationPercent of 2.
   - Right: the 540,00 € are payable by 03.02.2027, and 11.01.2027 is the last day for 2% Skonto. Show both dates, or refuse the file with a reason. README.md says that the date of payment and the payment terms are shown.
   - Seen: "Payable by 11.01.2027", with "Payment terms: Zahlbar in 30 Tagen ohne Abzug" and no warning. The invoice has neither 03.02.2027 nor the 2%. With the two elements the other way round, it says 03.02.2027, and has no trace of the Skonto or its deadline.

2. **Scrolling through a long invoice's lines throws the page back to its top.**
   - Input: case 1 in UBL, with 120 copies of line 10 as its lines, numbered from 1. In a window of 1366 × 768, scroll the page down 600 pixels, so that the lines fill it. Then turn the wheel over the lines, 100 pixels at a time.
   - Right: the lines scroll on, and the page stays where it is.
   - Seen: at the 19th turn, with lines 14 to 17 in view, the page jumps to the summary, and line 18 is at the foot of the window. At 390 × 800, from 1,000 pixels down, it jumps at the 30th turn, and no line is left in view. With 120 plain lines in the page's own format, the jumps are smaller. It happened with 99 lines but not with 81, and only once the table's top had reached the window's.

### For the owner to decide

These follow README.md or a ticket, or nothing rules them out, but each could hurt.

1. **Should a direct debit be named?** Case 1 with the payment means 59 and the buyer's account to be debited looks just like case 1, in UBL and CII. It has "Payable by" and the supplier's IBAN, so the clerk may transfer 540,00 € that are also collected. UBL's PaymentID, the reference for a transfer, isn't shown either.
2. **Should a corrected invoice say that it is one?** Case 1 with type 384 and a BillingReference to RE-2027-009 is headed "Invoice RE-2027-014", and doesn't name the one that it replaces. The letter asks for just such an invoice, and both could be booked.
3. **Should a printout of an edited copy say that it's edited?** Take case 1 asking for 640,00, and in a copy change that to 540,00 and put in another IBAN. It prints as the supplier's invoice, under "This invoice adds up", with nothing to tell it from an original. The letter does warn of a copy.
4. **Is printing meant to be complete?** Booking prints without the invoice's number or the seller. A letter with twelve mistakes is cut off in the ninth, before the amount due. In the diagram, a mistake's box prints in pale grey, fainter than any other.
5. **Should a base quantity in another unit be refused, or warned of?** You've accepted that it has the line's unit, and the standard asks for that. But price line 20's 12,5 kg at 8.400,00 per 1 TNE, which is the same 105,00. The page shows "12,5 kg at 8.400,00 €", says that the price "is quoted per unit", and recomputes 121.620,29 € for 540,00 €.
6. **Should more of what's only for information be read?** A CII invoice that adds up is refused if a list price has two discounts, if its discount states a BasisAmount, or if a line has a TotalAllowanceChargeAmount of 0.00. None of those goes into a figure.
7. **Should an item's description and article number be shown?** Only its name is, so "Rundstahl" loses "42CrMo4, 30 mm". Two lines of one name are then hard to give to their cost centres.

## 2027-01-08, of c1346d3

Three bugs, none of them in the arithmetic. "Case 1" is RE-2027-014, in site/src/reading/test_files.

**Tried,** on the built page in Chromium:

- 5,100 random UBL and CII invoices with up to three faults, against a separate model in exact fractions, with returns, ties and amounts in the billions. Each lone fault was one mistake with the right cost, and the costs and the booking's columns always added up. The amount due and every booking row matched, unless a basis was taken as stated (question 2).
- Every credit-note type, a payee, odd Skonto codes and number forms, markup in names, and a file cut short, doubled or in an envelope.
- Files near 2 MB, with 6,000 wrong lines or an attachment, which open in under three seconds. Booking at widths from 320 to 1920 pixels. Eighty rewrites of a copy while clicking its figures.

### Bugs, worst first

1. **A ZUGFeRD invoice's sub-lines are counted twice, and an honest supplier is blamed.**
   - Input: a CII invoice at 19% with three lines. Line 1 is an assembly at 300,00, with `<ram:LineStatusReasonCode>GROUP</ram:LineStatusReasonCode>` after its LineID. Its parts, lines 1.1 at 100,00 and 1.2 at 200,00, have `<ram:ParentLineID>1</ram:ParentLineID>` and the code DETAIL. The sum of the lines is 300,00, and 357,00 is due.
   - Right: it adds up, or is refused with a reason, as a UBL file with a SubInvoiceLine is. In ZUGFeRD's EXTENDED profile, GROUP and INFORMATION lines go into no total. (That's from memory, as the standard wasn't at hand.) README.md says that the page reads ZUGFeRD, and excepts no profile.
   - Seen: "One mistake", with "“Line 1 net” seems to have been left out", and no warning. The letter tells the supplier that 714,00 € is due instead of 357,00 €, and Booking sums to 600,00 / 114,00 / 714,00. Likewise, case 1 with a copy of line 20 marked INFORMATION gets two mistakes, and 664,95 € for 540,00 €.

2. **Of a batch of files, the later ones' tabs are hidden, mistakes and all.**
   - Input: in a window of 1366 × 768, drop ten copies of case 1 at once, named Rechnung-2027-001.xml to -010.xml. The eighth asks for 640,00.
   - Right: the open invoice's tab is in view, and the clerk can see that there are more tabs, and get to them. README.md says "Each gets a tab", and only its tab shows that the eighth is wrong.
   - Seen: the sample's tab and five green ticks, the last with its name cut off, above "This invoice adds up". That's the verdict on the tenth, whose tab is out of sight, like the eighth's. There's no scrollbar, arrow or count, and a mouse's wheel doesn't move the tabs, though scrolling sideways does. On a phone, the first file's name is already hidden.

3. **UTF-16 without a byte order mark is refused as not being text.**
   - Input: case 1 after `<?xml version="1.0" encoding="UTF-16LE"?>`, saved in that encoding, which has no mark. UTF-16BE does the same.
   - Right: it adds up, as it does with a mark. README.md says "A file whose bytes are UTF-8 or UTF-16 is read as that".
   - Seen: "This isn't a text file, so it can't be XML."

### For the owner to decide

These follow README.md or a ticket, or nothing rules them out, but each could hurt. The first three use a line of 2.500 pieces at 18,60 per 100, at 19%.

1. **Should a percentage without a basis be shown, or warned of?** It counts as a flat sum, and the percentage appears only in the XML. With the line charged per piece, less 10% stated as 4.650,00, the summary, the letter and Booking all give −4.980,15 € with no warning. At 10% it would be 498,02 €. And 10% of 1.000,00, stated as 10,00, "adds up".
2. **Should the letter and Booking say that they rest on a basis that's taken as stated?** Only the summary does. Charge the line per piece, add a flat 12,00, and then take 10% off on 46.512,00. The letter says that −4.967,30 € is due, where the supplier would come to 510,87 €. With one wrong line and one that's only mistyped, the basis of a discount on the whole invoice can go unchecked too.
3. **Should a base quantity that's only on CII's gross price count, or be warned of?** Take it off the net price in case 1. The page still shows "List price 20,00 € less 1,40 € per 100", but blames the supplier and recomputes 47.407,88 € for 540,00 €.
4. **Should a rounding amount have a limit?** With 119,00 gross and 500,00 of rounding, 619,00 € "adds up", and the summary doesn't mention it. Booking sums to 119,00.
5. **Should the types 502 and 503 be refused too?** From memory, newer code lists have them as credit notes. Case 1 with either is shown as an invoice that asks for 540,00 €, and so is a pro forma invoice, type 325.
6. **Should a charge of over 100% be read?** A holiday surcharge of 125% on 8 hours at 60,00 gets the file refused. README.md doesn't give this limit.
7. **Should payment terms keep their line breaks?** "Rate 1: 300", with "240 bis 1.3." on the next line, shows as "Rate 1: 300 240 bis 1.3.".
8. **Should a reload ask before it drops an edited copy,** as Close does?

The two limits that count too many mistakes are as README.md says, and the owner has already accepted them.
