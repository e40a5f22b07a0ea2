<Invoice>
  <Number>R-1001</Number>
  <IssueDate>2026-12-01</IssueDate>
  <!-- Optional: DueDate, Order, Note, and Currency, which is EUR. -->
  <!-- A party may also have Street, City, VatId, Email and Iban. -->
  <Seller><Name>Supplier GmbH</Name></Seller>
  <Buyer><Name>Customer AG</Name></Buyer>
  <Line>
    <Description>Rivets</Description>
    <Quantity unit="pcs">500</Quantity>
    <Price per="100">25.00</Price>
    <TaxRate>19</TaxRate>
    <!-- Only a line with a discount has these two. -->
    <Amount>125.00</Amount>
    <Discount percent="20">25.00</Discount>
    <Net>100.00</Net>
  </Line>
  <!-- A Discount or a Charge has a Percent of the lines at its
       rate, or a Quantity and a Price, or is a flat sum. -->
  <Discount>
    <Reason>Loyalty</Reason>
    <Percent>2</Percent>
    <TaxRate>19</TaxRate>
    <Amount>2.00</Amount>
  </Discount>
  <Charge>
    <Reason>Freight</Reason>
    <TaxRate>19</TaxRate>
    <Amount>12.00</Amount>
  </Charge>
  <!-- There's one group for each rate. -->
  <TaxGroup>
    <TaxRate>19</TaxRate>
    <Base>110.00</Base>
    <Tax>20.90</Tax>
  </TaxGroup>
  <Totals>
    <Lines>100.00</Lines>
    <Net>110.00</Net>
    <Tax>20.90</Tax>
    <Gross>130.90</Gross>
    <Prepaid>30.00</Prepaid> <!-- Optional. -->
    <Due>100.90</Due>
  </Totals>
</Invoice>
