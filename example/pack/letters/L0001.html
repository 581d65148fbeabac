<!doctype html>
<html lang="de">
<meta charset="utf-8">
<title>L0001</title>
<style>
  @page { size: A4; margin: 20mm 20mm 20mm 25mm; }
  body { font: 10pt/1.35 Helvetica, Arial, sans-serif; max-width: 165mm; margin: 0 auto; }
  header { height: 32mm; font-size: 14pt; font-weight: bold; }
  address { font-style: normal; }
  h1, h2 { font-size: 11pt; }
  table { width: 100%; border-collapse: collapse; }
  th, td { padding: 1mm 2mm; text-align: left; vertical-align: top; border-bottom: 0.2mm solid #bbb; }
  tr, .reply { break-inside: avoid; }
  /* This is where a Swiss envelope with its window on the right shows the address. Nothing else
     may reach into that window. */
  .recipient { margin-left: 95mm; min-height: 48mm; }
  .figure { text-align: right; white-space: nowrap; }
  .total { font-weight: bold; }
  .reply { margin-top: 5mm; padding: 0 4mm 3mm; border: 0.3mm solid; }
  .signing { display: flex; gap: 10mm; margin-top: 22mm; }
  .signing span { flex: 1; border-top: 0.2mm solid; }
</style>

<header>Example Private Bank</header>
<address class="recipient"><div>Anna Muster</div><div>Seestrasse 12</div><div>8002 Zürich</div></address>
<h1>Bestätigung Ihrer Bestände per 31.12.2026</h1>
<p>Referenz L0001</p>
<p>Sehr geehrte Kundin, sehr geehrter Kunde</p>
<p>Im Rahmen ihrer Prüfung bittet unsere Revisionsstelle eine Auswahl unserer Kundschaft, ihre
Bestände zu bestätigen. Bitte vergleichen Sie die folgenden Positionen mit Ihren Unterlagen
und antworten Sie in jedem Fall, auch wenn alles stimmt.</p>
<table>
<thead><tr><th colspan="4">Referenz L0001</th></tr>
<tr><th>Position</th><th>Bezeichnung</th><th class="figure">Bestand</th><th class="figure">Wert in CHF</th></tr></thead>
<tbody>
<tr><td>1001-01</td><td>Privatkonto CHF</td><td class="figure"></td><td class="figure">182&#39;340.15</td></tr>
<tr><td>1001-30</td><td>Goldbarren 1 kg</td><td class="figure">2</td><td class="figure">151&#39;200.00</td></tr>
<tr><td>1001-20</td><td>Alpen Holding AG N</td><td class="figure">14&#39;000</td><td class="figure">1&#39;246&#39;000.00</td></tr>
<tr class="total"><td colspan="3">Total</td><td class="figure">1&#39;579&#39;540.15</td></tr>
</tbody>
</table>
<p>Ein Minuszeichen kennzeichnet eine Verpflichtung. Dieses Schreiben ist keine
Zahlungsaufforderung.</p>
<p>Freundliche Grüsse<br>Example Private Bank</p>
<section class="reply">
<h2>Ihre Antwort (L0001): Bestätigung Ihrer Bestände per 31.12.2026</h2>
<p>Bitte senden Sie dieses Schreiben unterzeichnet direkt an unsere Revisionsstelle:</p>
<address><div>Example Audit AG</div><div>8010 Zürich</div></address>
<p>☐ Die Aufstellung ist richtig und vollständig.<br>☐ Die Aufstellung weicht wie folgt von meinen Unterlagen ab:</p>
<div class="signing"><span>Ort und Datum</span> <span>Unterschrift</span></div>
</section>
</html>
