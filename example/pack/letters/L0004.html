<!doctype html>
<html lang="en">
<meta charset="utf-8">
<title>L0004</title>
<style>
  @page { size: A4; margin: 20mm 20mm 20mm 25mm; }
  body { font: 10pt/1.35 Helvetica, Arial, sans-serif; max-width: 165mm; margin: 0 auto; }
  header { height: 32mm; font-size: 14pt; font-weight: bold; }
  address { font-style: normal; }
  h1, h2 { font-size: 11pt; }
  table { width: 100%; border-collapse: collapse; }
  th, td { padding: 1mm 2mm; text-align: left; vertical-align: top; border-bottom: 0.2mm solid #bbb; }
  tr, .reply { break-inside: avoid; }
  /* This is where a Swiss envelope with its window on the right shows the address. Nothing else
     may reach into that window. */
  .recipient { margin-left: 95mm; min-height: 48mm; }
  .figure { text-align: right; white-space: nowrap; }
  .total { font-weight: bold; }
  .reply { margin-top: 5mm; padding: 0 4mm 3mm; border: 0.3mm solid; }
  .signing { display: flex; gap: 10mm; margin-top: 22mm; }
  .signing span { flex: 1; border-top: 0.2mm solid; }
</style>

<header>Example Private Bank</header>
<address class="recipient"><div>Jane Example</div><div>1 Example Square</div><div>London SW1A 1AA</div><div>United Kingdom</div></address>
<h1>Confirmation of your holdings as at 31.12.2026</h1>
<p>Reference L0004</p>
<p>Dear Client,</p>
<p>As part of their audit, our auditors ask a sample of our clients to confirm their holdings.
Please compare the following holdings with your own records, and reply in any case, even if
everything is correct.</p>
<table>
<thead><tr><th colspan="4">Reference L0004</th></tr>
<tr><th>Holding</th><th>Description</th><th class="figure">Quantity</th><th class="figure">Value in CHF</th></tr></thead>
<tbody>
<tr><td>1005-01</td><td>Current account GBP</td><td class="figure">GBP -1&#39;200.00</td><td class="figure">-1&#39;338.00</td></tr>
<tr><td>1005-02</td><td>Savings account CHF</td><td class="figure"></td><td class="figure">0.00</td></tr>
<tr><td>1005-20</td><td>Lakeside Pharma plc</td><td class="figure">900</td><td class="figure">87&#39;930.00</td></tr>
<tr class="total"><td colspan="3">Total</td><td class="figure">86&#39;592.00</td></tr>
</tbody>
</table>
<p>A minus sign marks a liability. This letter is not a request for payment.</p>
<p>Yours faithfully,<br>Example Private Bank</p>
<section class="reply">
<h2>Your reply (L0004): Confirmation of your holdings as at 31.12.2026</h2>
<p>Please sign this letter and return it directly to our auditors:</p>
<address><div>Example Audit AG</div><div>8010 Zürich</div></address>
<p>☐ The list is correct and complete.<br>☐ The list differs from my records as follows:</p>
<div class="signing"><span>Place and date</span> <span>Signature</span></div>
</section>
</html>
