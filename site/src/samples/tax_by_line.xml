<?xml version="1.0" encoding="UTF-8"?>
<Invoice>
  <Number>D-77105</Number>
  <IssueDate>2026-12-03</IssueDate>
  <DueDate>2027-01-04</DueDate>
  <Order>B-20902</Order>
  <Currency>EUR</Currency>
  <Seller>
    <Name>Dichtungstechnik Aumüller e.K.</Name>
    <Street>Kautschukring 21</Street>
    <City>90451 Nürnberg</City>
    <VatId>DE345678912</VatId>
    <Email>faktura@aumueller.example</Email>
    <Iban>DE89 3704 0044 0532 0130 00</Iban>
  </Seller>
  <Buyer>
    <Name>Hallstein Maschinenbau GmbH</Name>
    <Street>Am Gießbach 14</Street>
    <City>73728 Esslingen</City>
  </Buyer>
  <Line>
    <Description>O-ring 24 × 3, NBR 70</Description>
    <Quantity unit="pcs">500</Quantity>
    <Price per="100">8.50</Price>
    <TaxRate>19</TaxRate>
    <Net>42.50</Net>
  </Line>
  <Line>
    <Description>O-ring 40 × 4, FKM 80</Description>
    <Quantity unit="pcs">150</Quantity>
    <Price per="100">63.00</Price>
    <TaxRate>19</TaxRate>
    <Net>94.50</Net>
  </Line>
  <Line>
    <Description>Shaft seal 35 × 52 × 7</Description>
    <Quantity unit="pcs">30</Quantity>
    <Price>2.95</Price>
    <TaxRate>19</TaxRate>
    <Net>88.50</Net>
  </Line>
  <Line>
    <Description>Flange gasket DN 50</Description>
    <Quantity unit="pcs">25</Quantity>
    <Price>1.46</Price>
    <TaxRate>19</TaxRate>
    <Net>36.50</Net>
  </Line>
  <TaxGroup>
    <TaxRate>19</TaxRate>
    <Base>262.00</Base>
    <Tax>49.80</Tax>
  </TaxGroup>
  <Totals>
    <Lines>262.00</Lines>
    <Net>262.00</Net>
    <Tax>49.80</Tax>
    <Gross>311.80</Gross>
    <Due>311.80</Due>
  </Totals>
</Invoice>
