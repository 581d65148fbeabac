category,interval,negative_interval,zero_every
Cash,500'000,100'000,2
Securities,1'000'000,,none
Precious metals,250'000,,1
