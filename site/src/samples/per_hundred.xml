<?xml version="1.0" encoding="UTF-8"?>
<Invoice>
  <Number>RE-26-4817</Number>
  <IssueDate>2026-12-14</IssueDate>
  <DueDate>2027-01-13</DueDate>
  <Order>B-20931</Order>
  <Currency>EUR</Currency>
  <Seller>
    <Name>Voßkamp Schrauben KG</Name>
    <Street>Drahtzieherweg 7</Street>
    <City>58511 Lüdenscheid</City>
    <VatId>DE123456789</VatId>
    <Email>rechnung@vosskamp.example</Email>
    <Iban>DE89 3704 0044 0532 0130 00</Iban>
  </Seller>
  <Buyer>
    <Name>Hallstein Maschinenbau GmbH</Name>
    <Street>Am Gießbach 14</Street>
    <City>73728 Esslingen</City>
  </Buyer>
  <Line>
    <Description>Hex bolt M12 × 50, zinc plated</Description>
    <Quantity unit="pcs">2400</Quantity>
    <Price per="100">18.40</Price>
    <TaxRate>19</TaxRate>
    <Amount>441.60</Amount>
    <Discount percent="5">22.08</Discount>
    <Net>419.52</Net>
  </Line>
  <Line>
    <Description>Washer A13, hardened</Description>
    <Quantity unit="pcs">450</Quantity>
    <Price per="100">3.85</Price>
    <TaxRate>19</TaxRate>
    <Amount>1732.50</Amount>
    <Discount percent="10">173.25</Discount>
    <Net>1559.25</Net>
  </Line>
  <Line>
    <Description>Lock nut M12</Description>
    <Quantity unit="pcs">2400</Quantity>
    <Price per="100">7.12</Price>
    <TaxRate>19</TaxRate>
    <Net>170.88</Net>
  </Line>
  <Line>
    <Description>Handbook of bolted joints</Description>
    <Quantity unit="pcs">2</Quantity>
    <Price>46.50</Price>
    <TaxRate>7</TaxRate>
    <Net>93.00</Net>
  </Line>
  <Charge>
    <Reason>Freight</Reason>
    <Quantity unit="kg">186</Quantity>
    <Price per="100">24.75</Price>
    <TaxRate>19</TaxRate>
    <Amount>46.04</Amount>
  </Charge>
  <TaxGroup>
    <TaxRate>19</TaxRate>
    <Base>2195.69</Base>
    <Tax>417.18</Tax>
  </TaxGroup>
  <TaxGroup>
    <TaxRate>7</TaxRate>
    <Base>93.00</Base>
    <Tax>6.51</Tax>
  </TaxGroup>
  <Totals>
    <Lines>2242.65</Lines>
    <Net>2288.69</Net>
    <Tax>423.69</Tax>
    <Gross>2712.38</Gross>
    <Due>2712.38</Due>
  </Totals>
</Invoice>
