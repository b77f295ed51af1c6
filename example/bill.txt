General Service Time of Use: bill for 2026-07, in USD

Item                   Quantity           Rate     Amount
Fixed charge                                        85.00
Energy: Summer peak  17,452.268  kWh     0.214   3,734.79
Energy: Night        13,387.032  kWh    0.0675     903.62
Energy: Standard     25,797.538  kWh    0.1182   3,049.27
Demand                  273.800  kW      14.75   4,038.55
Reactive penalty      6,526.093  kvarh   0.012      78.31
Export credit         3,206.638  kWh     0.045    -144.30
Total                                           11,745.24

Demand was set by the carried peak
  Measured peak     264.474 kW  2026-07-21 16:30 -04:00 to 2026-07-21 17:00 -04:00
  Carried peak      273.800 kW  80% of 342.250 kW at 2026-06-23 15:00 -04:00
  Contract minimum  100.000 kW

Power factor was 0.913, below 0.950
  25,141.721 kvarh with 56,636.838 kWh, where 18,615.628 kvarh are free
