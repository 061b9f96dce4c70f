as designed: fails
11 joists, at most 575 mm apart. 16 modes retained, up to 62.0 Hz.
Seat              Peak m/s²        RMS mm/s  Peak mm  KB max  Of limit  Worst pace  Worst walk
Sofa          2.336 > 1.500  13.690 > 6.000    1.055  15.456      229%      2.1 Hz  stairs to kitchen
Dining table  2.702 > 1.500  14.005 > 6.000    1.003  15.457      234%      2.1 Hz  two to the balcony
Teacups       2.620 > 0.800   8.257 > 6.000    0.730   8.557      328%      2.1 Hz  two to the balcony
Not tested: a pace of 1.65 Hz or 1.68 Hz or 1.76 Hz or 1.92 Hz or 2.05 Hz would resonate with this floor, and may be worse.

260 mm joists: fails
11 joists, at most 575 mm apart. 16 modes retained, up to 75.8 Hz.
Seat              Peak m/s²        RMS mm/s  Peak mm  KB max  Of limit  Worst pace  Worst walk
Sofa          2.314 > 1.500  11.445 > 6.000    0.697  12.989      191%      2.2 Hz  two to the balcony
Dining table  2.811 > 1.500  13.214 > 6.000    0.669  13.365      221%      2.2 Hz  two to the balcony
Teacups       2.693 > 0.800   7.366 > 6.000    0.515   8.344      337%      2.2 Hz  two to the balcony
Not tested: a pace of 1.66 Hz or 1.77 Hz would resonate with this floor, and may be worse.

cross bracing: fails
11 joists, at most 575 mm apart. 16 modes retained, up to 62.6 Hz.
Seat              Peak m/s²        RMS mm/s  Peak mm  KB max  Of limit  Worst pace  Worst walk
Sofa          2.198 > 1.500  13.297 > 6.000    0.983  14.273      222%      2.1 Hz  two to the balcony
Dining table  2.950 > 1.500  14.271 > 6.000    0.920  15.494      238%      2.1 Hz  two to the balcony
Teacups       2.640 > 0.800   8.166 > 6.000    0.698   8.720      330%      2.1 Hz  two to the balcony
Not tested: a pace of 1.68 Hz or 1.76 Hz or 1.96 Hz or 2.05 Hz would resonate with this floor, and may be worse.

60 mm screed: passes
11 joists, at most 575 mm apart. 11 modes retained, up to 78.3 Hz.
Seat              Peak m/s²       RMS mm/s  Peak mm  KB max  Of limit  Worst pace  Worst walk
Sofa          0.837 ≤ 1.500  4.273 ≤ 6.000    0.386   4.356       72%      2.2 Hz  two to the balcony
Dining table  0.665 ≤ 1.500  4.945 ≤ 6.000    0.444   4.642       83%      2.2 Hz  two to the balcony
Teacups       0.751 ≤ 0.800  2.398 ≤ 6.000    0.243   2.431       94%      2.2 Hz  two to the balcony
Not tested: a pace of 1.87 Hz or 2.17 Hz would resonate with this floor, and may be worse.

260 mm joists and screed: passes
11 joists, at most 575 mm apart. 9 modes retained, up to 68.5 Hz.
Seat              Peak m/s²       RMS mm/s  Peak mm  KB max  Of limit  Worst pace  Worst walk
Sofa          0.677 ≤ 1.500  3.551 ≤ 6.000    0.290   3.868       60%      2.2 Hz  two to the balcony
Dining table  0.770 ≤ 1.500  4.586 ≤ 6.000    0.358   5.087       77%      2.2 Hz  two to the balcony
Teacups       0.632 ≤ 0.800  2.114 ≤ 6.000    0.179   2.272       79%      2.2 Hz  two to the balcony
Not tested: a pace of 1.83 Hz or 2.06 Hz would resonate with this floor, and may be worse.

The worst seat's share of its limit, at each pace
Pace, Hz                   1.6   1.7   1.8   1.9   2.0   2.1   2.2
as designed               200%  219%  271%  256%  270%  328%  323%
260 mm joists             188%  206%  221%  241%  261%  272%  337%
cross bracing             196%  200%  256%  228%  263%  330%  293%
60 mm screed               64%   58%   58%   74%   67%   71%   94%
260 mm joists and screed   48%   45%   67%   65%   53%   65%   79%

Option                    Cost, €  First mode  Of limit  Troublesome pace  Worst seat  Result
as designed                  0.00     10.6 Hz      328%            2.1 Hz  Teacups     fails
260 mm joists              340.00     13.3 Hz      337%            2.2 Hz  Teacups     fails
cross bracing              280.00     10.5 Hz      330%            2.1 Hz  Teacups     fails
60 mm screed               780.00      9.4 Hz       94%            2.2 Hz  Teacups     passes
260 mm joists and screed  1120.00     11.0 Hz       79%            2.2 Hz  Teacups     passes

The cheapest improvement that passes is "60 mm screed", for 780.00 €.
