<style>
  @page { size: A4; margin: 20mm 20mm 20mm 25mm; }
  body { font: 10pt/1.35 Helvetica, Arial, sans-serif; max-width: 165mm; margin: 0 auto; }
  header { height: 32mm; font-size: 14pt; font-weight: bold; }
  address { font-style: normal; }
  h1, h2 { font-size: 11pt; }
  table { width: 100%; border-collapse: collapse; }
  th, td { padding: 1mm 2mm; text-align: left; vertical-align: top; border-bottom: 0.2mm solid #bbb; }
  tr, .reply { break-inside: avoid; }
  /* This is where a Swiss envelope with its window on the right shows the address. Nothing else
     may reach into that window. */
  .recipient { margin-left: 95mm; min-height: 48mm; }
  .figure { text-align: right; white-space: nowrap; }
  .total { font-weight: bold; }
  .reply { margin-top: 5mm; padding: 0 4mm 3mm; border: 0.3mm solid; }
  .signing { display: flex; gap: 10mm; margin-top: 22mm; }
  .signing span { flex: 1; border-top: 0.2mm solid; }
</style>
