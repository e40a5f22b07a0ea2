// How the page calculates, and the format that it reads.
import extra/code_view
import widgets/dialog

const example: Str = embed "../samples/format.xml"

pub view GuideButton(children: view(), ...button) {
  var is_open = false

  <button on.click={@is_open = true} ...>children()</button>
  if @is_open { <Guide on.close={@is_open = false}/> }
}

view Guide(on.close) {
  <dialog.Sheet side={:right} class="guide" aria-label="Rules and format" on.close={on.close()}>
    <header>
      <h2>"How an invoice is checked"</h2>
      <button on.click={on.close()}>"Done"</button>
    </header>
    <ul>
      <li>
        "Money is calculated exactly. It's rounded to cents only after a quantity is priced or a percentage is taken, and half a cent goes away from zero."
      </li>
      <li>
        "VAT is figured once for each rate, on that rate's lines, less its discounts, plus its charges."
      </li>
      <li>
        "A wrong figure is a "
        <b>"mistake"</b>
        " only if it doesn't follow from the figures before it. If it does, it's "
        <b>"carried forward"</b>
        ", and will come right along with them. It may skip one subtotal or misprint, and go by the figures before that."
      </li>
      <li>
        "Under Booking, the rows at a rate share out its VAT. So that they add up, a row may be a cent away from what a calculator gives, and then says so."
      </li>
      <li>"Quantities, prices, rates and flat sums are taken as stated."</li>
    </ul>
    <h2>"XRechnung and ZUGFeRD"</h2>
    <ul>
      <li>
        "Open an XRechnung, or the XML of a ZUGFeRD invoice, in UBL or CII. It has to be in euros, and can't be a credit note or have sub-lines."
      </li>
      <li>
        "A percentage is taken of the basis that's stated with it. A basis that doesn't follow from the line, or from the lines at its rate, is taken as stated. With such a basis, or with none, the discount or charge is unchecked, and the summary, Booking and the letter say so."
      </li>
      <li>
        "A list price and a VAT total in a second currency are only shown. A file with an amount that the page can't place is refused."
      </li>
    </ul>
    <h2>"The format"</h2>
    <p>
      "The page also reads this simplified format of its own. Numbers in it have a decimal point and no thousands separator."
    </p>
    <div><code_view.Code text={example} title="example.xml"/></div>
  </dialog.Sheet>
}
