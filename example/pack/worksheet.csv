category;stratum;client_id;holding_id;value_chf;start;interval;total_before;total_after;points_hit;first_point;selected
"Cash";"positive";"C1001";"'1001-01";"182340.15";"296191.46";"500000.00";"0.00";"182340.15";"0";"";"no"
"Cash";"positive";"C1002";"'1002-01";"42112.00";"296191.46";"500000.00";"182340.15";"224452.15";"0";"";"no"
"Cash";"positive";"C1004";"'1004-01";"924000.00";"296191.46";"500000.00";"224452.15";"1148452.15";"2";"296191.46";"yes"
"Cash";"positive";"C1006";"'1006-01";"9870.45";"296191.46";"500000.00";"1148452.15";"1158322.60";"0";"";"no"
"Cash";"negative";"C1002";"'1002-02";"-350000.00";"51003.55";"100000.00";"0.00";"350000.00";"3";"51003.55";"yes"
"Cash";"negative";"C1005";"'1005-01";"-1338.00";"51003.55";"100000.00";"350000.00";"351338.00";"1";"351003.55";"yes"
"Cash";"zero";"C1003";"'1003-01";"0.00";"1";"2";"0";"1";"1";"1";"yes"
"Cash";"zero";"C1005";"'1005-02";"0.00";"1";"2";"1";"2";"0";"";"no"
"Precious metals";"positive";"C1001";"'1001-30";"151200.00";"158312.75";"250000.00";"0.00";"151200.00";"0";"";"no"
"Precious metals";"positive";"C1003";"'1003-30";"258654.00";"158312.75";"250000.00";"151200.00";"409854.00";"2";"158312.75";"yes"
"Securities";"positive";"C1001";"'1001-20";"1246000.00";"917784.11";"1000000.00";"0.00";"1246000.00";"1";"917784.11";"yes"
"Securities";"positive";"C1002";"'1002-20";"611400.00";"917784.11";"1000000.00";"1246000.00";"1857400.00";"0";"";"no"
"Securities";"positive";"C1004";"'1004-20";"412366.50";"917784.11";"1000000.00";"1857400.00";"2269766.50";"1";"1917784.11";"yes"
"Securities";"positive";"C1005";"'1005-20";"87930.00";"917784.11";"1000000.00";"2269766.50";"2357696.50";"0";"";"no"
