reference;client_id;name;address;note;holdings;sampled;whole_chf;sampled_chf;procedure;done_on;result;checked_by
F0001;C1004;Sample Family Trust;;"Hold mail; ask the relationship manager";2;2;1336366.50;1336366.50;;;;
