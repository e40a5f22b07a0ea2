<?xml version="1.0" encoding="UTF-8"?>
<Invoice>
  <Number>2026/11-0392</Number>
  <IssueDate>2026-11-27</IssueDate>
  <DueDate>2026-12-28</DueDate>
  <Order>B-20876</Order>
  <Currency>EUR</Currency>
  <Seller>
    <Name>Rheinauer Stahlhandel GmbH</Name>
    <Street>Hafenbecken 3</Street>
    <City>68219 Mannheim</City>
    <VatId>DE234567891</VatId>
    <Email>buchhaltung@rheinauer.example</Email>
    <Iban>DE89 3704 0044 0532 0130 00</Iban>
  </Seller>
  <Buyer>
    <Name>Hallstein Maschinenbau GmbH</Name>
    <Street>Am Gießbach 14</Street>
    <City>73728 Esslingen</City>
  </Buyer>
  <Line>
    <Description>Round bar 42CrMo4, Ø 60 mm</Description>
    <Quantity unit="kg">1332</Quantity>
    <Price per="100">214.50</Price>
    <TaxRate>19</TaxRate>
    <Amount>2857.14</Amount>
    <Discount percent="8">142.86</Discount>
    <Net>2714.28</Net>
  </Line>
  <Line>
    <Description>Flat bar S355, 80 × 20 mm</Description>
    <Quantity unit="kg">754.5</Quantity>
    <Price per="100">132.90</Price>
    <TaxRate>19</TaxRate>
    <Net>1002.73</Net>
  </Line>
  <Line>
    <Description>Saw cuts</Description>
    <Quantity unit="pcs">24</Quantity>
    <Price>3.20</Price>
    <TaxRate>19</TaxRate>
    <Net>76.80</Net>
  </Line>
  <Charge>
    <Reason>Freight</Reason>
    <Quantity unit="kg">2086.5</Quantity>
    <Price per="100">8.90</Price>
    <TaxRate>19</TaxRate>
    <Amount>185.70</Amount>
  </Charge>
  <TaxGroup>
    <TaxRate>19</TaxRate>
    <Base>3793.81</Base>
    <Tax>720.82</Tax>
  </TaxGroup>
  <Totals>
    <Lines>3793.81</Lines>
    <Net>3979.51</Net>
    <Tax>720.82</Tax>
    <Gross>4700.33</Gross>
    <Due>4700.33</Due>
  </Totals>
</Invoice>
