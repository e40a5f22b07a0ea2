<?xml version="1.0" encoding="UTF-8"?>
<Invoice>
  <Number>KA-5530</Number>
  <IssueDate>2026-12-18</IssueDate>
  <DueDate>2027-01-18</DueDate>
  <Order>B-20788</Order>
  <Currency>EUR</Currency>
  <Note>Thank you for your advance payment of 2 November.</Note>
  <Seller>
    <Name>Kessler &amp; Ohm Antriebe GmbH</Name>
    <Street>Spulenstraße 48</Street>
    <City>76646 Bruchsal</City>
    <VatId>DE567891234</VatId>
    <Email>invoice@kessler-ohm.example</Email>
    <Iban>DE89 3704 0044 0532 0130 00</Iban>
  </Seller>
  <Buyer>
    <Name>Hallstein Maschinenbau GmbH</Name>
    <Street>Am Gießbach 14</Street>
    <City>73728 Esslingen</City>
  </Buyer>
  <Line>
    <Description>Geared motor, 4 kW</Description>
    <Quantity unit="pcs">3</Quantity>
    <Price>1284.00</Price>
    <TaxRate>19</TaxRate>
    <Amount>3852.00</Amount>
    <Discount percent="15">577.80</Discount>
    <Net>3274.20</Net>
  </Line>
  <Line>
    <Description>Motor cable 4 × 2.5 mm², shielded</Description>
    <Quantity unit="m">85</Quantity>
    <Price per="100">412.30</Price>
    <TaxRate>19</TaxRate>
    <Net>350.46</Net>
  </Line>
  <Line>
    <Description>Service manual, printed</Description>
    <Quantity unit="pcs">3</Quantity>
    <Price>38.00</Price>
    <TaxRate>7</TaxRate>
    <Net>114.00</Net>
  </Line>
  <Discount>
    <Reason>Framework discount</Reason>
    <Percent>2</Percent>
    <TaxRate>19</TaxRate>
    <Amount>72.49</Amount>
  </Discount>
  <Charge>
    <Reason>Freight</Reason>
    <Quantity unit="kg">243</Quantity>
    <Price per="100">31.50</Price>
    <TaxRate>19</TaxRate>
    <Amount>76.55</Amount>
  </Charge>
  <TaxGroup>
    <TaxRate>19</TaxRate>
    <Base>3628.72</Base>
    <Tax>689.46</Tax>
  </TaxGroup>
  <TaxGroup>
    <TaxRate>7</TaxRate>
    <Base>114.00</Base>
    <Tax>7.98</Tax>
  </TaxGroup>
  <Totals>
    <Lines>3738.66</Lines>
    <Net>3742.72</Net>
    <Tax>697.44</Tax>
    <Gross>4440.16</Gross>
    <Prepaid>1500.00</Prepaid>
    <Due>2940.16</Due>
  </Totals>
</Invoice>
