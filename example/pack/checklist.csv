reference;client_id;name;address;note;holdings;sampled;whole_chf;sampled_chf;sent_on;reminded_on;reply_on;agrees;checked_by
"L0001";"C1001";"Anna Muster";"Seestrasse 12, 8002 Zürich";"";"3";"1";"1579540.15";"1246000.00";"";"";"";"";""
"L0002";"C1002";"Luc Exemple";"Rue du Lac 4, 1207 Genève";"";"3";"1";"303512.00";"-350000.00";"";"";"";"";""
"L0003";"C1003";"Giulia Esempio";"Via Nassa 9, 6900 Lugano";"";"2";"2";"258654.00";"258654.00";"";"";"";"";""
"L0004";"C1005";"Jane Example";"1 Example Square, London SW1A 1AA, United Kingdom";"";"3";"1";"86592.00";"-1338.00";"";"";"";"";""
