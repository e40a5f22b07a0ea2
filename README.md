# Electronic Invoice Opened

A web page that shows an XML invoice as an ordinary one, recomputes every total, and finds where any disagreement begins. It has no server. Invoices stay in the tab's memory, and are gone after a reload.

    stet run --watch    # serves it at http://127.0.0.1:8080
    stet test           # the page tests need Chromium
    stet release        # writes the site to site/dist

It's written in Stet, whose pages are experimental. It has been tried only in Chromium.

## Using it

- Drop XML files anywhere, or pick one of the five **Samples**. Each gets a tab.
- On the invoice and in the diagram, red is a mistake, and amber only carries one forward.
- Click any amount for its working, and for its line in the XML. From there, click an input to follow it back.
- **Write to the supplier** gives a letter in German or English, to copy or to open as an email.
- Under **XML**, **Edit a copy** checks your changes as you type. The original stays as it came.

The page reads its own simplified format, and not full XRechnung or ZUGFeRD. **Guide** shows it, from [site/src/samples/format.xml](site/src/samples/format.xml).

## The rules, and what's proved

These are proved for any list of figures and their formulas, in site/src/rules.

- **Money is exact, and each step is rounded once.** A price times a quantity, divided by the units that it's quoted for, is rounded to the nearest cent, and so is a percentage. Half a cent goes away from zero. Sums aren't rounded.
- **Tax is figured on each rate's combined base.** Each rate in use gets just one tax. It's that percentage of a base which counts every figure at the rate once, and no other.
- **A total that correctly adds incorrect figures is never a mistake of its own.**
- **No mistake hides.** A figure is called correct just when it is. One that's called carried has a wrong input, and follows from its inputs to the cent, allowing for one misprint (below). If no mistake is found, every figure is correct.

The rest is only tested:

- Reading the XML, and choosing each figure's formula and rate. A model supplier, with arithmetic of its own, writes generated invoices with slips in them, and the page has to find just those.
- Each mistake's share of a later difference, and that the shares add up to it.
- The likely causes, the written working, the letter, the diagram and all that's drawn.

## What was decided where the brief is silent

- There's no tolerance, so one cent is a mistake. Quantities, prices, rates, flat sums and prepayments are taken as stated.
- A figure that's only mistyped is one mistake. The next total isn't blamed if it's right, or if it follows from what that one figure should have said.
- If all the lines have one rate, its base starts from the stated sum of the lines. The net total may follow either from the lines, discounts and charges, or from the tax bases. With several rates, a line that's left out of both the sum and its base counts as two mistakes.
- A missing tax group counts as stating zero.
- A cause, such as a price per hundred charged per piece, is suggested only if it gives the stated figure exactly. It's still a guess, and is worded as one.
- Unknown or repeated elements are refused, and so is a number with too many decimals. A skipped discount would put the blame on the supplier.
- The format allows euros only, twelve digits before the point in an amount, nine in a quantity or a price, 20 tax rates, and 100 discounts and charges besides those on lines. A file may have 2 MB, in UTF-8, UTF-16 or Windows-1252.
- The page is in English, and writes amounts as a German office does: 1.234,56 €.
- The diagram folds a long invoice. It shows the selected line and the first that have mistakes, and counts the mistakes in the rest.

## The code

In site/src, reading/ turns a file into an invoice, rules/ checks it, words/ explains it, and diagram/ lays it out. None of those has vars or views. desk.stet and selection.stet hold the state, and views/ draws it. Start with rules/audit.stet.

It uses Stet's look, data_table, code_view, uploads, icons, tabs, menus, dialog and tooltips. These parts might have fitted, and were left:

- **panes**, since the invoice and the diagram scroll as one page, and stack on a narrow screen.
- **zoomable**, since the diagram's boxes are buttons whose amounts have to stay readable. It folds and scrolls instead.
- **tree_view**, since a figure can go into several totals, so the figures aren't a tree.
- **diff_view**, since the page asks the supplier for a corrected invoice, and doesn't write one.
- **toasts** and **shortcuts**, since the one notice stands beside its button, and the one key is Escape.
