<!doctype html>
<html lang="fr">
<meta charset="utf-8">
<title>L0002</title>
<style>
  @page { size: A4; margin: 20mm 20mm 20mm 25mm; }
  body { font: 10pt/1.35 Helvetica, Arial, sans-serif; max-width: 165mm; margin: 0 auto; }
  header { height: 32mm; font-size: 14pt; font-weight: bold; }
  address { font-style: normal; }
  h1, h2 { font-size: 11pt; }
  table { width: 100%; border-collapse: collapse; }
  th, td { padding: 1mm 2mm; text-align: left; vertical-align: top; border-bottom: 0.2mm solid #bbb; }
  tr, .reply { break-inside: avoid; }
  /* This is where a Swiss envelope with its window on the right shows the address. Nothing else
     may reach into that window. */
  .recipient { margin-left: 95mm; min-height: 48mm; }
  .figure { text-align: right; white-space: nowrap; }
  .total { font-weight: bold; }
  .reply { margin-top: 5mm; padding: 0 4mm 3mm; border: 0.3mm solid; }
  .signing { display: flex; gap: 10mm; margin-top: 22mm; }
  .signing span { flex: 1; border-top: 0.2mm solid; }
</style>

<header>Example Private Bank</header>
<address class="recipient"><div>Luc Exemple</div><div>Rue du Lac 4</div><div>1207 Genève</div></address>
<h1>Confirmation de vos positions au 31.12.2026</h1>
<p>Référence L0002</p>
<p>Madame, Monsieur,</p>
<p>Dans le cadre de son audit, notre organe de révision demande à un échantillon de nos clients
de confirmer leurs positions. Nous vous prions de comparer les positions suivantes avec vos
documents et de répondre dans tous les cas, même si tout est exact.</p>
<table>
<thead><tr><th colspan="4">Référence L0002</th></tr>
<tr><th>Position</th><th>Désignation</th><th class="figure">Quantité</th><th class="figure">Valeur en CHF</th></tr></thead>
<tbody>
<tr><td>1002-01</td><td>Compte courant EUR</td><td class="figure">EUR 44&#39;800.00</td><td class="figure">42&#39;112.00</td></tr>
<tr><td>1002-02</td><td>Crédit lombard</td><td class="figure"></td><td class="figure">-350&#39;000.00</td></tr>
<tr><td>1002-20</td><td>Obligations 1.5% 2031</td><td class="figure">CHF 600&#39;000</td><td class="figure">611&#39;400.00</td></tr>
<tr class="total"><td colspan="3">Total</td><td class="figure">303&#39;512.00</td></tr>
</tbody>
</table>
<p>Le signe moins indique un engagement. Cette lettre n’est pas une demande de paiement.</p>
<p>Veuillez agréer, Madame, Monsieur, nos salutations distinguées.<br>Example Private Bank</p>
<section class="reply">
<h2>Votre réponse (L0002): Confirmation de vos positions au 31.12.2026</h2>
<p>Veuillez retourner cette lettre signée directement à notre organe de révision :</p>
<address><div>Example Audit AG</div><div>8010 Zürich</div></address>
<p>☐ Le relevé est exact et complet.<br>☐ Le relevé diffère de mes documents sur les points suivants :</p>
<div class="signing"><span>Lieu et date</span> <span>Signature</span></div>
</section>
</html>
