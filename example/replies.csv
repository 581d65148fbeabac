reference;client_id;holding_id;category;description;value_chf;confirmed_chf
L0001;C1001;'1001-20;Securities;Alpen Holding AG N;1246000;1'240'000.00
L0002;C1002;'1002-02;Cash;Crédit lombard;-350000;-350500
L0002;C1002;1002-20;;;611400;611500
L0003;C1003;'1003-01;Cash;Conto corrente CHF;0;25
L0003;C1003;'1003-30;Precious metals;Conto metalli oro;258654;258654
L0004;C1005;'1005-01;Cash;Current account GBP;-1338;-1300
F0001;C1004;'1004-01;Cash;Current account USD;924000;924000
F0001;C1004;'1004-20;Securities;Global Equity Fund;412366.5;400000
