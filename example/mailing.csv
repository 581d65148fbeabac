client_id,name,address,language,mail,note
C1001,Anna Muster,"Seestrasse 12
8002 Zürich",de,send,
C1002,Luc Exemple,"Rue du Lac 4
1207 Genève",fr,send,
C1003,Giulia Esempio,"Via Nassa 9
6900 Lugano",it,send,
C1004,Sample Family Trust,,en,no_mail,Hold mail; ask the relationship manager
C1005,Jane Example,"1 Example Square
London SW1A 1AA
United Kingdom",en,send,
C1006,Peter Beispiel,"Marktgasse 3
3011 Bern",de,send,
