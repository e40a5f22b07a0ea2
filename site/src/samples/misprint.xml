<?xml version="1.0" encoding="UTF-8"?>
<Invoice>
  <Number>AR-260981</Number>
  <IssueDate>2026-12-09</IssueDate>
  <DueDate>2027-01-08</DueDate>
  <Order>B-20915</Order>
  <Currency>EUR</Currency>
  <Seller>
    <Name>Lagerwerk Thalheim AG</Name>
    <Street>Kugelgasse 2</Street>
    <City>97421 Schweinfurt</City>
    <VatId>DE456789123</VatId>
    <Email>debitoren@thalheim.example</Email>
    <Iban>DE89 3704 0044 0532 0130 00</Iban>
  </Seller>
  <Buyer>
    <Name>Hallstein Maschinenbau GmbH</Name>
    <Street>Am Gießbach 14</Street>
    <City>73728 Esslingen</City>
  </Buyer>
  <Line>
    <Description>Ball bearing 6208-2RS</Description>
    <Quantity unit="pcs">60</Quantity>
    <Price>11.45</Price>
    <TaxRate>19</TaxRate>
    <Net>678.00</Net>
  </Line>
  <Line>
    <Description>Tapered roller bearing 32210</Description>
    <Quantity unit="pcs">16</Quantity>
    <Price>28.90</Price>
    <TaxRate>19</TaxRate>
    <Amount>462.40</Amount>
    <Discount percent="12.5">57.80</Discount>
    <Net>404.60</Net>
  </Line>
  <Line>
    <Description>Bearing grease, 400 g</Description>
    <Quantity unit="pcs">12</Quantity>
    <Price>9.35</Price>
    <TaxRate>19</TaxRate>
    <Net>112.20</Net>
  </Line>
  <Charge>
    <Reason>Packaging</Reason>
    <TaxRate>19</TaxRate>
    <Amount>14.50</Amount>
  </Charge>
  <TaxGroup>
    <TaxRate>19</TaxRate>
    <Base>1218.30</Base>
    <Tax>231.48</Tax>
  </TaxGroup>
  <Totals>
    <Lines>1203.80</Lines>
    <Net>1218.30</Net>
    <Tax>231.48</Tax>
    <Gross>1449.78</Gross>
    <Due>1449.78</Due>
  </Totals>
</Invoice>
