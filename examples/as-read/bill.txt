Riverton Data Center: water and sewer bill, 2026-07-01 to 2026-08-01
Tariff: Riverton Water, Schedule C

Charges                        Quantity        Rate      Amount
Fixed charge: 6-inch service                             412.50
Water: block 1                2,000.000  kgal  3.85    7,700.00
Water: block 2                3,200.000  kgal  4.40   14,080.00
Sewer: all water supplied     5,200.000  kgal  7.15   37,180.00
Evaporation credit: tower A   2,393.750  kgal  7.15  -17,115.31
Evaporation credit: tower B   1,436.250  kgal  7.15  -10,269.18
Surcharge: tower A, TDS       3,502.800  lb    0.12      420.34
Surcharge: tower B, TDS       2,101.680  lb    0.12      252.20
Total                                                 32,660.55

Supply meters (kgal)    Metered  Counted here  Tower
main                  5,200.000       410.000
  plant               4,790.000         0.000
    in-A              3,000.000     2,993.750  A
    in-B              1,800.000     1,796.250  B

Drain meters (kgal)  Metered  Counted here  Tower
out-A                600.000       600.000  A
out-B                360.000       360.000  B

Towers (kgal)     Intake  Drainage     Credit  Discharge  Basis
A              2,993.750   600.000  2,393.750    600.000  measured
B              1,796.250   360.000  1,436.250    360.000  measured

Strength (mg/L)  Samples   Mean  Limit  Excess (lb)
A, TDS                 1  2,200  1,500    3,502.800
A, chloride            0      -    400        0.000
B, TDS                 1  2,200  1,500    2,101.680
B, chloride            0      -    400        0.000

Note: meter in-A was read on 2026-06-29 in place of 2026-07-01.
Note: meter in-A was read on 2026-08-03 in place of 2026-08-01.
Note: meter in-A was reset on 2026-08-02.
Note: meter in-A is trimmed to 2,993.750 kgal.
Note: meter in-B is trimmed to 1,796.250 kgal.
Note: tower A has no chloride sample, so that wasn't assessed.
Note: tower B has no chloride sample, so that wasn't assessed.
