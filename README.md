# Electronic Invoice Opened

This web page is for the clerks in a German accounts office, who now get their invoices as XML that nobody can read. It shows such a file as an ordinary invoice, and recomputes every total. If the figures disagree, it finds where that begins, says what's really due, and drafts a letter to the supplier.

It reads XRechnung, the XML of a ZUGFeRD invoice, and a simplified format of its own. There's no server, so an invoice never leaves the computer, and it's gone after a reload.

## Checking an invoice

The page is written in Stet, whose pages are experimental, and it has been tried only in Chromium. To start it, run this in the project's folder, and open http://127.0.0.1:8080.

    stet run --watch

Save the following as rivets.xml. It bills 500 rivets at 2.50 per hundred, but the supplier has charged 2.50 for each.

```xml
<Invoice>
  <Number>R-1002</Number>
  <IssueDate>2027-01-04</IssueDate>
  <Seller><Name>Nieten GmbH</Name></Seller>
  <Buyer><Name>Maschinenbau AG</Name></Buyer>
  <Line>
    <Description>Rivets</Description>
    <Quantity unit="pcs">500</Quantity>
    <Price per="100">2.50</Price>
    <TaxRate>19</TaxRate>
    <Net>1250.00</Net>
  </Line>
  <TaxGroup><TaxRate>19</TaxRate><Base>1250.00</Base><Tax>237.50</Tax></TaxGroup>
  <Totals>
    <Lines>1250.00</Lines>
    <Net>1250.00</Net>
    <Tax>237.50</Tax>
    <Gross>1487.50</Gross>
    <Due>1487.50</Due>
  </Totals>
</Invoice>
```

Drop the file anywhere on the page. The summary names the mistake, and shows that 14,88 € is due:

```text
One mistake, carried into 7 more figures
Line 1 net: The price is quoted per 100, but seems to have been charged per unit. It adds 1.472,62 € to the amount due.
Invoice asks for 1.487,50 €
Recomputed 14,88 €
```

On the invoice and in the diagram, the line's net is red, since the mistake starts there. The totals are amber, since they only carry it forward. Click any amount to see its working and its line in the XML. From there, click an input to follow it back.

Now click **Write to the supplier**. The letter opens in German, and **English** gives this:

```text
Dear Sir or Madam,

In checking your invoice R-1002 of 2027-01-04, we found one discrepancy:

1. Line 1 net (Rivets)
The invoice states 1,250.00 €. We calculate 12.50 € (500 × 2.50 € ÷ 100). The price is quoted per 100, but seems to have been charged per unit.

Correctly worked out from the above, and so to be changed with it: Sum of lines; Base for 19%; VAT at 19%; Net total; Total VAT; Gross total; Amount due.

By our calculation, the amount due is 14.88 € instead of 1,487.50 €. Please send us a corrected invoice.

Yours faithfully,
Maschinenbau AG
```

**Samples** has seven more invoices to try, and **Guide** shows the page's [own format](site/src/samples/format.xml) in full.

## What's proved, and what's only tested

A *figure* is an amount that the page checks or calculates with, such as a line's net or a total. These things are proved for every invoice that isn't refused:

- **Each stated figure is checked exactly once,** with the value and the place in the XML that were read for it.
- **Every figure is recomputed as [The arithmetic](#the-arithmetic) and [Discounts and charges](#discounts-and-charges) say,** down to the amount due.
- **A figure is called correct just when it equals its recomputed amount.** The headline is "This invoice adds up" just when every figure does.
- **A total that correctly adds incorrect figures is never a mistake of its own,** whichever way it takes, and even if it skips one input. A figure that's called carried has a wrong one behind it, and follows to the cent from its stated inputs, with at most one skipped.
- **Nothing that a file leaves out is called wrong, except a missing tax group.** Nor is a basis ever a mistake, unless it counts as a line's amount.
- **The list of mistakes has each one once, numbered in order, and nothing else.** The summary, the tab's mark and the letter go by that list.
- **A suggested cause gives the stated figure exactly,** if it's a wrong price base, a rounded unit price, another percentage, a miscounted part or a moved decimal point.
- **The booking has the right rows, and adds up to the recomputed invoice,** in each column and at each rate. A row's VAT is less than a cent from its exact tax.
- **The open file is never among the hidden tabs, and those with a mistake are counted exactly.** Hidden files are said to add up only if they all do.

The proofs start from the invoice as it was read, and end before it's drawn or put into words. They also rest on all that's [taken as stated](#what-is-taken-as-stated). So these things are only tested:

- **Reading** is only tested, and with it which files are refused, which lines count, their rates and price bases, and whether something is a discount or a charge. That no amount in UBL or CII is passed over is checked each time a file is read.
- **Some of the findings** are only tested: what each mistake costs, which discounts are unchecked, which way a figure is shown by, the other causes, that a cause is ever suggested, and which booking rows take the odd cents.
- **All the wording and drawing** is only tested, as is that the page never crashes.

Two model suppliers, with arithmetic of their own, write generated invoices with slips and misprints anywhere. One uses the page's own format, and the other both UBL and CII. Their invoices test the reading, the verdicts, the costs, the working, the booking, the letter's figures and the diagram's layout. Most of the rest is tested by examples, including the one above.

The compiler refuses any code that uses the browser's storage, sends a request or loads an image. That doesn't cover style sheets, the clipboard, or links, such as the one that opens the letter as an email.

## The rules

### The arithmetic

- Money is exact. A quantity times a price, divided by the units that it's quoted for, is rounded once to the nearest cent, and so is a percentage. Half a cent goes away from zero. Sums aren't rounded.
- A line's amount comes from its quantity and its net price. Its net is that amount with its discounts and charges.
- Tax is figured on each rate's combined base, which is the lines and charges at that rate, less its discounts. The tax category O counts as 0%. A missing tax group counts as stating zero.
- The amount due is the gross total, less any prepayment, plus any rounding amount.
- UBL and CII may leave out the total VAT, the sum of the discounts and the sum of the charges. Their parts then go straight into the next total. Where they're stated, they're figures, and stand for their parts.
- A list price, its discount and the total VAT in a second currency go into no figure. They're only shown, and linked to their elements.

**Limit:** only the net price's base quantity counts, and its unit is taken to be the line's. One that's only on CII's gross price, or is in another unit, can get an honest supplier blamed with no warning.

### Discounts and charges

In the page's own format, a percentage is taken of the line's amount or, for the whole invoice, of the lines at its rate. One on the whole invoice may have a quantity and a price instead. In UBL and CII, a percentage is taken of the *basis* that's stated with it. One with no percentage and no price is a *flat sum*.

- A basis is a figure too, even on a flat sum. If it equals the line's amount or, for the whole invoice, the stated lines at its rate by either way (below), it follows from that. Failing that, if it equals the same with all the earlier stated discounts and charges of that line or rate, it follows from those.
- UBL and CII don't state a line's amount, so it's worked out, and a cause such as a price per hundred is looked for in the net. But if the stated net equals the line's first basis with all its stated discounts and charges, that basis counts as its stated amount, and can be the mistake.

### What is taken as stated

Nothing in the file can confirm quantities, prices, rates, flat sums, a prepayment, a rounding amount, or a basis that follows from nothing else on the invoice. So the page takes them as stated. If one is wrong, so are the recomputed amounts and the booking, and the invoice may still be said to add up.

A percentage in UBL or CII is *unchecked* if it has such a basis, or none. Without a basis, its sum is kept as stated, and the invoice still shows the percentage. It isn't called a mistake for being unchecked.

- The summary, Booking and both letters name what's unchecked, and say whether its sum or its basis is kept. The letter asks the supplier to work it out again. It names ten, the other two name three, and they all count the rest.
- A flat sum is never unchecked. If its basis is taken as stated, only the summary says so, since no amount rests on it. That names three such bases, and if there are more, it counts every basis that's taken as stated.

**Limits:**

- The page can't tell whether such a basis is wrong, or is meant for only some of the lines. With one wrong line and one that's only mistyped, even an honest basis can follow from nothing.
- A rounding amount may have any size. With 119,00 gross and 500,00 of rounding, 619,00 adds up, and the summary doesn't mention it.

### Mistakes, and figures that carry them

There's no tolerance, so one cent is wrong. A wrong figure is *carried* if it follows from its stated inputs, and is otherwise a *mistake*.

- Some figures have several honest *ways*, and may follow by any. The net total may come from the sum of the lines with the discounts and charges, or from the tax bases. If all the lines have one rate, its base and any percentage at that rate may start from their stated sum, or from the lines themselves. If the discounts and charges have that rate too, the base may take them in one by one, or by their stated sums.
- A figure is also carried if it follows once one input, be that right or wrong, is replaced by what that input's own stated inputs give, by any way. So a total may skip a subtotal, and a figure that's only mistyped is one mistake. A missing group's tax is one input, and may be replaced by the tax on the stated items at its rate.
- If several readings fit, one that replaces nothing or passes over a mistake is shown before one that skips another figure. A mistake is shown by its first way, unless another explains more of the figures after it.
- A carried figure's difference goes to the mistakes behind the figures that it really follows from. A mistake's cost is how far the amount due would move if the supplier mended the mistakes one by one, in order. Two that cancel out each keep their own cost, unless another figure shows that they were only misprinted.
- A cause is suggested only if it gives the stated figure exactly. It's still a guess, and is worded as one.

**Limits,** none of which affects the recomputed amount due:

- Only one input is replaced, and only one step back. With one overcharged line and two that are only mistyped, the sum of the lines is a fourth mistake.
- One slip that shows in two figures is two mistakes, where neither is worked out from the other. With several rates, that's so for a line that's left out of both the sum and its base, a line in the wrong rate's base, and a group that's headed 16% for lines at 19%.
- A new slip that happens to give just the carried amount is called carried.

### Booking

**Booking** has a row for each line, and then for each discount and charge on the whole invoice, in the invoice's order and under its names. A row has its rate, its recomputed net, its VAT and its gross, which is the sum of those two. A discount is negative, and a line's own discounts and charges are in its net. A prepayment and a rounding amount get no row. The last row has the sums, and stays in view. If the invoice has a mistake, a sentence above the table says so.

The rows at a rate share out its tax, so a row's VAT may be a cent away from what a calculator gives. Three lines of 0,50 at 19% owe 0,29 together, and get 0,10, 0,10 and 0,09. Each row is rounded alone if that adds up. Otherwise as few as possible are rounded the other way, and each of those says so. They're the ones nearest to half a cent, and of two that are equally near, the earlier is rounded towards the higher amount.

### Files, and which are refused

XRechnung and ZUGFeRD come in two syntaxes of EN 16931, UBL and CII. Both are read, whatever their namespace prefixes, and an invoice gets the same figures, verdicts and costs in either.

Bytes that are UTF-8, or UTF-16 with a byte order mark, are read as that, whatever the file declares. Any others go by the declaration, whatever its case. ISO-8859-15 or latin9 is read as that. Windows-1252, cp1252, ISO-8859-1, latin1, UTF-8 or no name is read as Windows-1252.

A refused file is shown with the reason. **In every format,** the page refuses:

- a PDF, broken XML, any other encoding, and a file of over 2 MB
- an invoice without lines, or one that isn't in euros
- a part that the check needs, if it's missing, repeated or can't be read, and a first due date that isn't a date
- two tax groups at one rate, more than 20 rates, and more than 100 discounts and charges besides those on lines
- an amount with more than two decimals, and another number with more than six
- more than twelve digits before the point in an amount, be it stated or worked out, and more than nine in a quantity or a price
- a base quantity that isn't a whole number, and a rate or a percentage outside 0 to 100.

**In its own format,** it also refuses any unknown or repeated element or attribute, since a skipped discount would put the blame on the supplier. The root may name its namespaces, schema and version. Zeros count as decimals here, since 1.500 may be meant as 1500.

**In UBL and CII,** zeros at the end of the decimals don't count, and elements that the page doesn't use are skipped. A percentage without a basis never gets a file refused, and stays as it came if it can't be read. But the page also refuses:

- an element whose name ends in "Amount" and that it can't place, by its name and line
- a credit note, which is UBL's CreditNote, or type 81, 83, 261, 262, 296, 308, 381, 396, 420, 458 or 532
- a file that names no currency, and an amount that isn't in euros. A total VAT may be in a second currency, if it stands beside one in euros, or if the invoice names that currency for its tax
- a tax category other than O without a rate, and a line with more than 20 discounts and charges
- sub-lines, since not all of them go into the totals. In CII, the page names the first ParentLineID, or LineStatusReasonCode other than DETAIL, even an empty one. In UBL, a SubInvoiceLine is refused for its amounts.

**Limits:**

- UTF-16 without a byte order mark is said not to be text.
- A sound charge of over 100% is refused, unless it's in UBL or CII and has no basis.
- Some amounts that are only for information can't be placed, such as a list price's second discount, that discount's basis, and a line's TotalAllowanceChargeAmount. So a Skonto whose elements state its own basis or sum is refused too.
- The types 502, 503 and 325 are checked as invoices, though the first two may be credit notes, and the last is a pro forma invoice.

### What the invoice shows

Besides the figures, it shows the seller and the buyer, the dates of issue, payment and delivery, and the order number, IBAN, notes, payment terms, reasons for a tax exemption and attachments' names. A separate payee is named beside the IBAN, or alone if there's none, and is skipped if it has no name. Lines go by the supplier's own numbers, also in the letter. H87 and C62 show as pcs, KGM as kg, MTR as m, HUR as h, and other units as their codes.

**Limits:**

- A direct debit looks like an invoice to transfer, with "Payable by" and the supplier's IBAN, so it could be paid twice. Nor is UBL's PaymentID shown.
- A corrected invoice doesn't say that it is one, or name the one that it replaces, so both could be booked.
- An item has only its name, without its description or its article number.

### Payment terms

Each set of terms has its own line, in the file's order, with its text and any Skonto's percentage and period. No Skonto goes into a figure. A period in a unit other than days keeps its code, and anything that can't be read stays as it came. In UBL, a period without a percentage isn't a Skonto.

- If the stated due dates differ, each line has its date, and "Payable by" points to the terms. UBL's DueDate counts as a set of its own, and is the first due date, though its PaymentTerms may state dates too.
- In the text, a code such as `#SKONTO#TAGE=7#PROZENT=2.50#BASISBETRAG=500.00#` gets a line of its own, as "2,5% Skonto within 7 days on 500,00 €". It has to be written as XRechnung prescribes: in capitals, with whole days, two decimals in the percentage and the basis, and a # at its end. It also has to stand apart from other text, and its percentage can't be over 100. Any other code stays as it came.

**Limits:**

- A lone due date is given as "Payable by", even if its set offers Skonto and another set has no date.
- Payment terms lose their line breaks.

### Tabs, copies and the letter

- Each file gets a tab, with a tick, its number of mistakes, or a crossed file if it was refused. The open file's name and mark are always in view. If some tabs don't fit, a button says how many, and how many of those have a mistake or were refused. It opens a menu of them, for a mouse, a finger or the keyboard. The arrow keys go through every tab, hidden or not.
- Under **XML**, **Edit a copy** checks your changes as you type, and the original stays as it came. **Close** asks first if the copy's text differs from what it was when it was made or last downloaded.
- The letter can be copied or, unless it's long, opened as an email. That's addressed if the invoice gives one plain address.

**Limit:** a reload drops an edited copy without asking.

### Notation and layout

- The page is in English, and writes numbers as a German office does: 1.234,56 € and 5,5%. Only the English letter has 1,234.56 € and 5.5%.
- No number is cut short, and in the working, "…" only ends an exact result that has more than six decimals. Columns widen, and rows become cards on a phone. So do the invoice's lines if they wouldn't fit a window 1366 pixels wide, and Booking's rows beside the diagram if they run to several million. In a somewhat narrower window, lines with discounts and amounts in the millions scroll sideways.
- A long invoice's lines scroll in a box of their own, as its XML does, and the page stays where it is meanwhile. Booking scrolls with the page, so on a narrow screen the diagram comes after its last row.
- The diagram folds a long invoice. It shows the selected line and the first that have mistakes, and counts the mistakes in the rest. No link runs back up into a fold, even if a folded discount rests on one that's shown. If it's still too wide, it scrolls sideways and says so. A box may cut a name short after the line's number, and then has it as a tooltip.
- Beside the invoice, the diagram stays in view, and scrolls by itself if it's taller than the window. Clicking an amount then brings its box into view.

**Limit:** printing isn't complete. Booking prints without the invoice's number or the seller, a long letter is cut off, and a mistake's box is pale. A printout of an edited copy doesn't say that it's edited.

## The code

    stet test       # runs the tests, of which the page's need Chromium
    stet prove      # proves the claims
    stet release    # does both, and writes the site to site/dist

In site/src, reading/ turns a file into an invoice, rules/ checks it, words/ explains it, and diagram/ lays it out. None of those has vars or views. desk.stet and selection.stet hold the state, and views/ draws it all. Start with rules/audit.stet.

- One reader serves UBL and CII, by the table of paths in reading/syntax.stet.
- rules/footing.stet says whether a discount or charge is flat, checked or unchecked.
- words/voice.stet chooses the language and the notation.
- [rules/arithmetic.stet](site/src/rules/arithmetic.stet) says what each figure should be. Only claims use it, statement.stet and faithful.stet. The main claims are in report.stet, audit.stet, booking.stet and tab_row.stet, and the lemmas are in rules/proofs/.
- Each .tests file is about the .stet file of its name. Their helpers, the model suppliers and their judges are in testing/.

The page uses Stet's look, data_table, code_view, uploads, icons, tabs, menus, dialog and tooltips. These parts might have fitted, and were left:

- **panes**, since the invoice scrolls with the page, and the diagram goes below it on a narrow screen.
- **zoomable**, since the diagram's boxes are buttons whose amounts have to stay readable.
- **tree_view**, since a figure can go into several totals, so the figures aren't a tree.
- **diff_view**, since the page asks the supplier for a corrected invoice, and doesn't write one.
- **toasts** and **shortcuts**, since the one notice stands beside its button, and the one key is Escape.
