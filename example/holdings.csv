client_id,holding_id,category,description,quantity,value_chf
C1001,1001-01,Cash,Privatkonto CHF,,182'340.15
C1001,1001-20,Securities,Alpen Holding AG N,14'000,1'246'000.00
C1001,1001-30,Precious metals,Goldbarren 1 kg,2,151'200.00
C1002,1002-01,Cash,Compte courant EUR,EUR 44'800.00,42'112.00
C1002,1002-02,Cash,Crédit lombard,,-350'000.00
C1002,1002-20,Securities,Obligations 1.5% 2031,CHF 600'000,611'400.00
C1003,1003-01,Cash,Conto corrente CHF,,0.00
C1003,1003-30,Precious metals,Conto metalli oro,110 oz,258'654.00
C1004,1004-01,Cash,Current account USD,USD 1'050'000.00,924'000.00
C1004,1004-20,Securities,Global Equity Fund,3'100.5,412'366.50
C1005,1005-01,Cash,Current account GBP,GBP -1'200.00,-1'338.00
C1005,1005-02,Cash,Savings account CHF,,0.00
C1005,1005-20,Securities,Lakeside Pharma plc,900,87'930.00
C1006,1006-01,Cash,Sparkonto CHF,,9'870.45
