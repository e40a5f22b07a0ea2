# Electronic Invoice Opened

A web page that shows an XML invoice as an ordinary one, recomputes every total, and finds where any disagreement begins. It has no server. Invoices stay in the tab's memory, and are gone after a reload.

    stet run --watch    # serves it at http://127.0.0.1:8080
    stet test           # the page tests need Chromium
    stet release        # writes the site to site/dist

It's written in Stet, whose pages are experimental. It has been tried only in Chromium.

## Using it

- Drop XML files anywhere, or pick one of the seven **Samples**. Each gets a tab, with a tick, its number of mistakes, or a crossed file if it was refused.
- The open file's name and mark are always in view among the tabs. If some tabs don't fit, a button says how many, and how many of those have a mistake or were refused. It opens a menu of them, for a mouse, a finger or the keyboard. The arrow keys also go through every tab, hidden or not.
- On the invoice and in the diagram, red is a mistake, and amber only carries one forward.
- Click any amount for its working, and for its line in the XML. From there, click an input to follow it back. If the diagram is beside the invoice, the amount's box comes into view too.
- **Write to the supplier** gives a letter in German or English, to copy or, unless it's long, to open as an email. That's addressed if the invoice gives one plain address.
- **Booking** shows each line with its VAT and its gross amount (below).
- Under **XML**, **Edit a copy** checks your changes as you type. The original stays as it came. **Close** asks first if the copy's text differs from what it was when it was made or last downloaded. A reload doesn't ask.

The page reads XRechnung, the XML of a ZUGFeRD invoice, and a simplified format of its own. **Guide** shows that one, from [site/src/samples/format.xml](site/src/samples/format.xml).

## Booking

In every format, the table has a row for each line, and then for each discount and charge on the whole invoice, in the invoice's order and under its names. A row has its rate, its recomputed net, its VAT and its gross, which is the net plus the VAT. A discount is negative, and a line's own discounts and charges are in its net. A prepayment and a rounding amount get no row. The last row has the sums, and stays in view. If the invoice has a mistake, or an unchecked discount or charge (below), a sentence above the table says so.

**A row's VAT may be a cent away from what a calculator gives.** Tax is figured on each rate's combined base, and the rows share that tax out, so that what's booked is the invoice's recomputed VAT and gross total. Three lines of 0,50 at 19% owe 0,29 together, and get 0,10, 0,10 and 0,09, where rounding each alone would book 0,30.

- If the rows at a rate add up to its tax when each is rounded alone, that's what they get.
- Otherwise, as few as possible are rounded the other way, and each of those says so. They're the ones that are nearest to half a cent. Of two that are equally near, the earlier is the one that's rounded towards the higher amount.

## XRechnung and ZUGFeRD

Both syntaxes of EN 16931 are read, UBL and CII, whatever their namespace prefixes. An invoice gets the same figures, verdicts and costs in either.

**Shown** are the seller and the buyer, the dates of issue, payment and delivery, and the order number, IBAN, notes, payment terms, reasons for a tax exemption and attachments' names. Lines go by the supplier's own numbers, also in the letter. H87 and C62 show as pcs, KGM as kg, MTR as m, HUR as h, and other units as their codes. A list price, its discount and the VAT total in a second currency are shown and linked to their elements, but go into no figure.

A separate payee is named beside the IBAN.

**Each set of payment terms** has its own line, in the file's order, with its text and any Skonto's percentage and days. If their dates differ, each line has its date, and "Payable by" points to the terms. In their text, a code such as `#SKONTO#TAGE=7#PROZENT=2.50#BASISBETRAG=500.00#` gets a line of its own, as "2,5% Skonto within 7 days on 500,00 €". Other text, and a code that doesn't fit this form, stays as it came. No Skonto goes into a figure.

**Checked,** by the same rules for carried figures, costs and causes as in the page's own format:

- A line's amount comes from its quantity, net price and base quantity. Its net is that amount with its discounts and charges.
- A discount or charge that states both a percentage and a basis is that percentage of that basis, rounded once. Any other keeps its stated sum.
- A basis is a figure too. If it equals the line's amount or, for the whole invoice, the stated lines at its rate by either way, it follows from that. Failing that, if it equals the same with all the earlier stated discounts and charges of that line or rate, it follows from those. Any other is taken as stated, and the summary says so.
- These files don't state a line's amount, so it's worked out. But if the line's stated net equals its first basis with all its stated discounts and charges, that basis counts as its stated amount, and can be the mistake.
- The sum of the discounts and the sum of the charges are figures, where they're stated. They stand for their parts in the net total. On an invoice with one rate, the tax base may use them too.
- Those two sums and the total VAT may be left out, and are never blamed for that. Their parts then go straight into the next total.
- A rounding amount is taken as stated, and added to the amount due.
- The tax category O counts as 0%.

**Unchecked** is a discount or charge whose percentage's basis is missing or taken as stated. The file can't settle what it should be, so it isn't called a mistake for that, and the recomputed amounts rest on it.

- The invoice shows its percentage. One without a basis goes into no figure, so it never gets a file refused, and stays as it came if it can't be read as a number.
- The summary, Booking and the letter in both languages name it, and say that its sum or its basis is kept as stated. The letter also asks the supplier to work it out again. The summary and Booking name the first three and the letter the first ten, and they count the rest.
- A flat sum has no percentage, and is never unchecked. If it has a basis that's taken as stated, only the summary names that, since no amount rests on it.

**Refused,** each with its reason, are a credit note (UBL's CreditNote, or type 81, 83, 261, 262, 296, 308, 381, 396, 420, 458 or 532), an invoice or an amount that isn't in euros, an invoice without lines, a line with more than 20 discounts and charges, two tax groups at one rate, a PDF, and anything over the limits below. Zeros at the end of a number's decimals don't count against its limit. Elements that the page doesn't use are skipped, but one whose name ends in "Amount" gets the file refused, with its name and line. So no amount is passed over silently.

**Sub-lines are refused too,** since not all of them go into the totals. In CII, that's an invoice in which a line has a ParentLineID, or a LineStatusReasonCode other than DETAIL, even an empty one. The page names the first such element and its line in the XML. In UBL, a SubInvoiceLine is refused for its amounts.

## The rules, and what's proved

A *figure* is an amount that the page checks or calculates with, such as a line's net or a total. A list price, its discount and the VAT in a second currency are only shown, and aren't figures. Some figures can honestly be worked out in several *ways*, as the net total can from the lines or from the tax bases.

The rules below are proved for every invoice that isn't refused. They share two gaps:

- **They start from the invoice as it was read, and end before it's drawn or put into words.** Reading is only tested. That includes which lines count, each one's rate and price base, and whether something is a discount or a charge.
- **"Correct" and "recomputed" rest on all that's taken as stated.** That's quantities, prices, rates, flat sums, a prepayment, a rounding amount of any size, and a basis that follows from nothing on the invoice. In UBL and CII, a discount or charge whose percentage has no basis keeps its stated sum. If one of these is wrong, so are the recomputed amounts and the booking, and the invoice may still be said to add up.

The proved rules are:

- **Each stated amount is exactly one figure,** with the value and the place in the XML that were read for it. Each rate has one base and one tax, even if its group is missing. A line with a discount or a charge also has an amount before those, even if the file doesn't state it.
- **Every figure is recomputed as this README describes, down to the amount due.** That includes what each basis follows from, and when a first basis counts as a line's amount.
- **Money is exact, and each step is rounded once.** A price times a quantity, divided by the units that it's quoted for, is rounded to the nearest cent, and so is a percentage. Half a cent goes away from zero. Sums aren't rounded.
- **Tax is figured on each rate's combined base.** That's the lines and charges at the rate, less its discounts, each counted once.
- **A figure is called correct just when it equals its recomputed amount.** The headline is "This invoice adds up" just when every figure does.
- **A total that correctly adds incorrect figures is never a mistake of its own,** whichever way it takes. It may also skip one of its inputs, and use what the figures behind that input give. A missing group's tax counts as one input. To skip more can get it blamed (see Limits).
- **A figure that's called carried has a wrong figure behind it,** and follows to the cent from its stated inputs, with at most one skipped. A new slip that happens to give that very amount is called carried too.
- **Nothing that a file leaves out is called wrong, except a missing tax group.** Nor is a basis ever a mistake, unless it counts as a line's amount.
- **The list of mistakes has each one once, numbered in order, and nothing else.** The summary, the tab's mark and the letter go by that list. What each mistake costs is only tested.
- **A suggested cause gives the stated figure exactly,** though it's still a guess. That's proved for a wrong price base, a rounded unit price, another percentage, a miscounted part and a moved decimal point. Tax rounded item by item, rounding the wrong way and swapped digits are only tested.
- **The booking has one row for each line, discount and charge,** in order, with its rate and its recomputed net. A row's gross is its net plus its VAT, and that VAT is less than a cent from its exact tax.
- **The booking adds up to the recomputed invoice.** Its columns come to the net total, the VAT and the gross total, and the rows at each rate come to that rate's tax. Which rows take the odd cents is only tested.
- **The open file is never among the hidden tabs, and those with a mistake are counted exactly.** Hidden files are said to add up only if they all do. That the other tabs are really in view is only tested.

[arithmetic.stet](site/src/rules/arithmetic.stet) says what each figure should be. The main claims are beside it, in report.stet, audit.stet and booking.stet, and those on the tabs are in site/src/tab_row.stet.

### What's only tested

The proofs don't say that a sound file is accepted, that the page never crashes, or that a cause is ever suggested. Those and the rest are only tested.

A model supplier, with arithmetic of its own, writes generated invoices with every kind of discount and charge. It takes either way to a figure, slips, misprints or skips an input anywhere, and leaves out tax groups. Its invoices test:

- Reading the XML, and that each amount, quantity and price has the path, line and bytes of its own element.
- Every verdict, against what the supplier did and against a plain judge.
- What each mistake adds to the amount due and to every other figure, also where two cancel out, and that those shares add up to the difference.
- The written working, and that a carried figure follows from the figures that it shows.
- The mistakes and the amount due in the letter, and the diagram's links and layout.

A second model supplier writes each invoice in both UBL and CII, with every kind of basis, with and without the optional totals, and with slips and misprints anywhere. Its invoices test that the two syntaxes give the same figures, verdicts, costs and causes, and that each figure has its own element. They also test the verdicts and the bases that are taken as stated, against a plain judge, and the cost of a lone fault, that the shares add up, the working and the layout. Which discounts and charges are unchecked is tested against that judge too, in both letters on generated invoices, and in the summary and Booking for each kind of basis.

Which booking rows are rounded the other way is tested against a plain model, ties included. The whole booking is tested on the first supplier's invoices, and on those of the second that add up. The rows' names and notes, and that the table shows what was worked out, are tested by examples.

That no amount is passed over is checked each time a UBL or CII file is read: every element whose name ends in "Amount" has to be in the invoice that was read. That each of those is drawn and leads to its element is tested on one invoice, in both syntaxes.

Generated values also test which CII lines get a file refused, the limits on decimals, the numbers in a Skonto code, the email link, the encodings that are refused and a download's encoding. Examples alone test the other refusals and limits, the encodings that are read, which way a mistake is shown by, the other causes, when Close asks, the payee, the payment terms, the Skonto codes that don't fit, the wording and all that's drawn.

The compiler refuses any code that uses the browser's storage, sends a request or loads an image (package.stet). That doesn't cover style sheets, the clipboard, or links, such as the one that opens the letter as an email.

## What was decided where the brief is silent

- There's no tolerance, so one cent is a mistake. Quantities, prices, rates, flat sums and prepayments are taken as stated.
- A wrong figure is carried if it follows, by any of its ways, once one of its inputs is replaced by what that input's own stated inputs give, by any of that input's ways. The input may be correct, carried or a mistake. So a total may skip a subtotal, and a figure that's only mistyped is one mistake. The difference goes to the mistakes behind the figures that it really follows from.
- If several readings fit, one that replaces nothing or passes over a mistake is shown before one that skips another figure.
- Some figures have several honest ways. If all the lines have one rate, its base and any percentage at that rate may start from the stated sum of the lines, or from the lines themselves. The net total may follow from the sum of the lines with the discounts and charges, or from the tax bases. If the discounts and charges have that one rate too, the base may take them in one by one, or by their stated sums.
- A figure that's a mistake by all its ways is shown by the first, unless another explains more of the figures after it.
- What a mistake adds to the amount due is how far that would move if the supplier mended the mistakes one by one, in order. Two that cancel out each keep their own cost, unless another figure shows that they were only misprinted.
- A missing tax group counts as stating zero. Its tax is one input to the total VAT, and may be replaced by the tax on the stated items at its rate, by any of the base's ways.
- A cause, such as a price per hundred charged per piece, is suggested only if it gives the stated figure exactly. It's still a guess, and is worded as one.
- In UBL and CII, a basis without a percentage is still a figure, though its discount or charge is a flat sum. Where a line's amount isn't stated, a cause such as a price per hundred is looked for in its net.
- A total VAT that isn't in euros is in a second currency if it stands beside one in euros, or if the invoice names that currency for its tax. Otherwise it's refused.
- A UBL or CII file is also refused if it names no currency, if it lacks or repeats a number that the check needs, if a category other than O has no rate, or if a base quantity isn't a whole number. Only the net price's base quantity counts, and its unit is taken to be the line's.
- A Skonto code fits if it's written as XRechnung prescribes: in capitals, with whole days, two decimals in the percentage and in the basis, and a # at its end. It has to stand apart from other text, by a line break or a space, and its percentage can't be over 100.
- Only the due dates that are stated can differ, so a lone one is given as "Payable by", even if its set offers Skonto and another set has no date. UBL's DueDate counts as a set of its own, and its PaymentTerms may state a date and a Skonto too. A Skonto's period in a unit other than days keeps its code.
- An invoice's first due date has to be a date, or the file is refused. Anything else in the terms that can't be read stays as it came.
- A payee is shown whenever the file names one, even without an IBAN. One that has no name is skipped.
- In the page's own format, unknown or repeated elements and attributes are refused, since a skipped discount would put the blame on the supplier. The root may name its namespaces, schema and version.
- An amount with more than two decimals is refused, and so is another number with more than six. In the page's own format that's so even if they're zeros: 1.500 may be meant as 1500.
- Every format allows euros only, twelve digits before the point in an amount, nine in a quantity or a price, 20 tax rates, and 100 discounts and charges besides those on lines. A file may have 2 MB. An invoice is also refused if a figure works out to more than twelve digits.
- A file whose bytes are UTF-8, or UTF-16 with a byte order mark, is read as that, whatever it declares. Any other goes by its declaration, whatever the name's case. ISO-8859-15 or latin9 is read as that. Windows-1252, cp1252, ISO-8859-1, latin1, UTF-8 or no name is read as Windows-1252. Anything else is refused, by its name.
- The page is in English, and writes amounts and rates as a German office does: 1.234,56 € and 5,5%. Only the English letter has 1,234.56 € and 5.5%.
- No number is cut short. Columns widen, and rows become cards on a phone, or if the invoice's lines wouldn't fit a window 1366 pixels wide. In a somewhat narrower one, lines with discounts and amounts in the millions scroll sideways. A box in the diagram may cut a name short after the line's number, and then has it as a tooltip. In the working, "…" only ends an exact result that has more than six decimals.
- A long invoice's lines scroll in a box of their own, as its XML does, and the page stays where it is meanwhile.
- The booking table scrolls with the page, so on a narrow screen the diagram comes after its last row. Its rows become cards on a phone, or beside the diagram if the amounts run to several million.
- The diagram folds a long invoice. It shows the selected line and the first that have mistakes, and counts the mistakes in the rest. If it's still too wide, it scrolls sideways and says so. Beside the invoice it stays in view, and scrolls by itself if it's taller than the window.

## Limits

These blame a supplier for more mistakes than they made. The recomputed amount due is right all the same.

- **Only one input is replaced, and only one step back.** A total that passes over two misprints and also carries a mistake is still a mistake. With one overcharged line and two that are only mistyped, the sum of the lines is a fourth.
- **One slip that shows in two figures is two mistakes,** where neither is worked out from the other. The supplier has to correct both. With several rates, that's so for a line that's left out of both the sum and its base, a line in the wrong rate's base, and a group that's headed 16% for lines at 19%.

These can let a mistake through, or put it in the wrong place.

- **A basis that follows from nothing on the invoice is taken as stated.** It may be meant for some of the lines only, or it may be wrong, and the page can't tell which. Nor can it tell what a percentage without a basis is taken of. The recomputed amount due rests on either, so the discount or charge is named as unchecked.
- **A rounding amount has no limit.** With 119,00 gross and 500,00 of rounding, 619,00 adds up, and the summary doesn't mention it.
- **A base quantity that's only on CII's gross price doesn't count,** and one in another unit than the line's is taken to be in the line's. Either can get an honest supplier blamed, with no warning.
- **The types 502, 503 and 325 are checked as invoices,** though the first two may be credit notes, and the last is a pro forma invoice.

These get a sound file refused.

- **UTF-16 needs a byte order mark.** Without one, the file is said not to be text.
- **A percentage that has a basis can't be over 100,** even for a charge.
- **Some amounts that are only for information can't be placed,** such as a list price's second discount, that discount's basis, a line's TotalAllowanceChargeAmount, and the basis or the sum in a Skonto's own elements.

These aren't shown, or aren't kept.

- **A direct debit looks like an invoice to transfer,** with "Payable by" and the supplier's IBAN. Nor is UBL's PaymentID shown.
- **A corrected invoice doesn't say that it is one,** or name the one that it replaces.
- **An item has only its name,** without its description or its article number.
- **Payment terms lose their line breaks.**
- **A reload drops an edited copy without asking.**
- **A printout of an edited copy doesn't say that it's edited.**
- **Printing isn't complete.** Booking prints without the invoice's number or the seller, a long letter is cut off, and a mistake's box in the diagram is pale.

## The code

In site/src, reading/ turns a file into an invoice, rules/ checks it, words/ explains it, and diagram/ lays it out. None of those has vars or views. desk.stet and selection.stet hold the state, tab_row.stet says which tabs fit, and views/ draws it all. Start with rules/audit.stet. One reader serves UBL and CII, by the table of paths in reading/syntax.stet. In rules/, only claims use arithmetic.stet, statement.stet and faithful.stet, the lemmas are in proofs/, and the model suppliers are in testing/, with the other helpers for tests.

It uses Stet's look, data_table, code_view, uploads, icons, tabs, menus, dialog and tooltips. These parts might have fitted, and were left:

- **panes**, since the invoice scrolls with the page, and the diagram goes below it on a narrow screen.
- **zoomable**, since the diagram's boxes are buttons whose amounts have to stay readable. It folds and scrolls instead.
- **tree_view**, since a figure can go into several totals, so the figures aren't a tree.
- **diff_view**, since the page asks the supplier for a corrected invoice, and doesn't write one.
- **toasts** and **shortcuts**, since the one notice stands beside its button, and the one key is Escape.
