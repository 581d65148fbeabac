// What a letter says, in each language.
import ./mailing { Language }

pub data Wording {
  reminder: Str,  // Only a reminder has this line.
  subject: Str,   // The date follows it.
  reference: Str,
  greeting: Str,
  request: Str,
  holding: Str,
  description: Str,
  quantity: Str,
  value: Str,
  total: Str,
  notice: Str,
  closing: Str,
  reply: Str,
  reply_to: Str,
  agree: Str,
  disagree: Str,
  place_and_date: Str,
  signature: Str,
}

pub fn in_language(language: Language) -> Wording {
  match language {
    :de => german
    :fr => french
    :it => italian
    :en => english
  }
}

const german = Wording {
  reminder: "Erinnerung. Ihre Antwort steht noch aus.",
  subject: "Bestätigung Ihrer Bestände per",
  reference: "Referenz",
  greeting: "Sehr geehrte Kundin, sehr geehrter Kunde",
  request: """
    Im Rahmen ihrer Prüfung bittet unsere Revisionsstelle eine Auswahl unserer Kundschaft, ihre
    Bestände zu bestätigen. Bitte vergleichen Sie die folgenden Positionen mit Ihren Unterlagen
    und antworten Sie in jedem Fall, auch wenn alles stimmt.
    """,
  holding: "Position",
  description: "Bezeichnung",
  quantity: "Bestand",
  value: "Wert in CHF",
  total: "Total",
  notice: """
    Ein Minuszeichen kennzeichnet eine Verpflichtung. Dieses Schreiben ist keine
    Zahlungsaufforderung.
    """,
  closing: "Freundliche Grüsse",
  reply: "Ihre Antwort",
  reply_to: "Bitte senden Sie dieses Schreiben unterzeichnet direkt an unsere Revisionsstelle:",
  agree: "Die Aufstellung ist richtig und vollständig.",
  disagree: "Die Aufstellung weicht wie folgt von meinen Unterlagen ab:",
  place_and_date: "Ort und Datum",
  signature: "Unterschrift",
}

const french = Wording {
  reminder: "Rappel. Nous attendons encore votre réponse.",
  subject: "Confirmation de vos positions au",
  reference: "Référence",
  greeting: "Madame, Monsieur,",
  request: """
    Dans le cadre de son audit, notre organe de révision demande à un échantillon de nos clients
    de confirmer leurs positions. Nous vous prions de comparer les positions suivantes avec vos
    documents et de répondre dans tous les cas, même si tout est exact.
    """,
  holding: "Position",
  description: "Désignation",
  quantity: "Quantité",
  value: "Valeur en CHF",
  total: "Total",
  notice: "Le signe moins indique un engagement. Cette lettre n’est pas une demande de paiement.",
  closing: "Veuillez agréer, Madame, Monsieur, nos salutations distinguées.",
  reply: "Votre réponse",
  reply_to: "Veuillez retourner cette lettre signée directement à notre organe de révision\u{a0}:",
  agree: "Le relevé est exact et complet.",
  disagree: "Le relevé diffère de mes documents sur les points suivants\u{a0}:",
  place_and_date: "Lieu et date",
  signature: "Signature",
}

const italian = Wording {
  reminder: "Promemoria. Attendiamo ancora la Sua risposta.",
  subject: "Conferma delle Sue posizioni al",
  reference: "Riferimento",
  greeting: "Gentile cliente,",
  request: """
    nell’ambito della sua verifica, il nostro ufficio di revisione chiede a un campione di clienti
    di confermare le proprie posizioni. La preghiamo di confrontare le seguenti posizioni con i
    Suoi documenti e di rispondere in ogni caso, anche se tutto è corretto.
    """,
  holding: "Posizione",
  description: "Descrizione",
  quantity: "Quantità",
  value: "Valore in CHF",
  total: "Totale",
  notice: "Il segno meno indica un impegno. Questa lettera non è una richiesta di pagamento.",
  closing: "Distinti saluti",
  reply: "La Sua risposta",
  reply_to: """
    La preghiamo di rispedire questa lettera firmata direttamente al nostro ufficio di revisione:
    """,
  agree: "L’elenco è corretto e completo.",
  disagree: "L’elenco differisce dai miei documenti come segue:",
  place_and_date: "Luogo e data",
  signature: "Firma",
}

const english = Wording {
  reminder: "Reminder. We are still waiting for your reply.",
  subject: "Confirmation of your holdings as at",
  reference: "Reference",
  greeting: "Dear Client,",
  request: """
    As part of their audit, our auditors ask a sample of our clients to confirm their holdings.
    Please compare the following holdings with your own records, and reply in any case, even if
    everything is correct.
    """,
  holding: "Holding",
  description: "Description",
  quantity: "Quantity",
  value: "Value in CHF",
  total: "Total",
  notice: "A minus sign marks a liability. This letter is not a request for payment.",
  closing: "Yours faithfully,",
  reply: "Your reply",
  reply_to: "Please sign this letter and return it directly to our auditors:",
  agree: "The list is correct and complete.",
  disagree: "The list differs from my records as follows:",
  place_and_date: "Place and date",
  signature: "Signature",
}
