<!doctype html>
<html lang="it">
<meta charset="utf-8">
<title>L0003</title>
<style>
  @page { size: A4; margin: 20mm 20mm 20mm 25mm; }
  body { font: 10pt/1.35 Helvetica, Arial, sans-serif; max-width: 165mm; margin: 0 auto; }
  header { height: 32mm; font-size: 14pt; font-weight: bold; }
  address { font-style: normal; }
  h1, h2 { font-size: 11pt; }
  table { width: 100%; border-collapse: collapse; }
  th, td { padding: 1mm 2mm; text-align: left; vertical-align: top; border-bottom: 0.2mm solid #bbb; }
  tr, .reply { break-inside: avoid; }
  /* This is where a Swiss envelope with its window on the right shows the address. Nothing else
     may reach into that window. */
  .recipient { margin-left: 95mm; min-height: 48mm; }
  .figure { text-align: right; white-space: nowrap; }
  .total { font-weight: bold; }
  .reply { margin-top: 5mm; padding: 0 4mm 3mm; border: 0.3mm solid; }
  .signing { display: flex; gap: 10mm; margin-top: 22mm; }
  .signing span { flex: 1; border-top: 0.2mm solid; }
</style>

<header>Example Private Bank</header>
<address class="recipient"><div>Giulia Esempio</div><div>Via Nassa 9</div><div>6900 Lugano</div></address>
<h1>Conferma delle Sue posizioni al 31.12.2026</h1>
<p>Riferimento L0003</p>
<p>Gentile cliente,</p>
<p>nell’ambito della sua verifica, il nostro ufficio di revisione chiede a un campione di clienti
di confermare le proprie posizioni. La preghiamo di confrontare le seguenti posizioni con i
Suoi documenti e di rispondere in ogni caso, anche se tutto è corretto.</p>
<table>
<thead><tr><th colspan="4">Riferimento L0003</th></tr>
<tr><th>Posizione</th><th>Descrizione</th><th class="figure">Quantità</th><th class="figure">Valore in CHF</th></tr></thead>
<tbody>
<tr><td>1003-01</td><td>Conto corrente CHF</td><td class="figure"></td><td class="figure">0.00</td></tr>
<tr><td>1003-30</td><td>Conto metalli oro</td><td class="figure">110 oz</td><td class="figure">258&#39;654.00</td></tr>
<tr class="total"><td colspan="3">Totale</td><td class="figure">258&#39;654.00</td></tr>
</tbody>
</table>
<p>Il segno meno indica un impegno. Questa lettera non è una richiesta di pagamento.</p>
<p>Distinti saluti<br>Example Private Bank</p>
<section class="reply">
<h2>La Sua risposta (L0003): Conferma delle Sue posizioni al 31.12.2026</h2>
<p>La preghiamo di rispedire questa lettera firmata direttamente al nostro ufficio di revisione:</p>
<address><div>Example Audit AG</div><div>8010 Zürich</div></address>
<p>☐ L’elenco è corretto e completo.<br>☐ L’elenco differisce dai miei documenti come segue:</p>
<div class="signing"><span>Luogo e data</span> <span>Firma</span></div>
</section>
</html>
