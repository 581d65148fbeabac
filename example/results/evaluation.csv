category;scope;agreed;different;open;agreed_chf;different_chf;open_chf;too_high_found_chf;too_high_projected_chf;too_high_upper_limit_chf;too_low_found_chf;too_low_projected_chf;too_low_upper_limit_chf
"Cash";"category";"1";"3";"0";"924000.00";"-351338.00";"0.00";"500.00";"500.00";"1500500.00";"63.00";"88.00";"1500125.50"
Precious metals;category;1;0;0;258654.00;0.00;0.00;0.00;0.00;750000.00;0.00;0.00;750000.00
Securities;category;0;2;0;0.00;1658366.50;0.00;18366.50;35989.10;3058480.93;100.00;100.00;3000100.00
;total;2;5;0;1182654.00;1307028.50;0.00;18866.50;36489.10;3058980.93;163.00;188.00;3000225.50
