category;stratum;holdings;sampled;unsampled;whole_chf;sampled_chf;unsampled_chf
Cash;positive;4;1;3;1158322.60;924000.00;234322.60
"Cash";"negative";"2";"2";"0";"-351338.00";"-351338.00";"0.00"
Cash;zero;2;1;1;0.00;0.00;0.00
Precious metals;positive;2;1;1;409854.00;258654.00;151200.00
Securities;positive;4;2;2;2357696.50;1658366.50;699330.00
;total;14;7;7;3574535.10;2489682.50;1084852.60
