reference;client_id;holding_id;category;description;value_chf;confirmed_chf;status;difference_chf;projected_chf
"L0001";"C1001";"'1001-20";"Securities";"Alpen Holding AG N";"1246000.00";"1240000.00";"different";"6000.00";"6000.00"
"L0002";"C1002";"'1002-02";"Cash";"Crédit lombard";"-350000.00";"-350500.00";"different";"500.00";"500.00"
"L0003";"C1003";"'1003-01";"Cash";"Conto corrente CHF";"0.00";"25.00";"different";"-25.00";"-50.00"
"L0003";"C1003";"'1003-30";"Precious metals";"Conto metalli oro";"258654.00";"258654.00";"agreed";"0.00";"0.00"
"L0004";"C1005";"'1005-01";"Cash";"Current account GBP";"-1338.00";"-1300.00";"different";"-38.00";"-38.00"
"F0001";"C1004";"'1004-01";"Cash";"Current account USD";"924000.00";"924000.00";"agreed";"0.00";"0.00"
"F0001";"C1004";"'1004-20";"Securities";"Global Equity Fund";"412366.50";"400000.00";"different";"12366.50";"29989.10"
"L0002";"C1002";"'1002-20";"Securities";"Obligations 1.5% 2031";"611400.00";"611500.00";"extra";"-100.00";"-100.00"
