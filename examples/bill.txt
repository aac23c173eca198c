Riverton Data Center: water and sewer bill, 2026-07-01 to 2026-08-01
Tariff: Riverton Water, Schedule C

Charges                          Quantity        Rate      Amount
Fixed charge: 6-inch service                               412.50
Water: block 1                  2,000.000  kgal  3.85    7,700.00
Water: block 2                  3,200.000  kgal  4.40   14,080.00
Sewer: all water supplied       5,200.000  kgal  7.15   37,180.00
Evaporation credit: tower CT-1  2,400.000  kgal  7.15  -17,160.00
Fallback credit: tower CT-2       450.000  kgal  7.15   -3,217.50
Surcharge: tower CT-1, TDS      3,502.800  lb    0.12      420.34
Surcharge: tower CT-2, TDS      1,688.850  lb    0.12      202.66
Total                                                   39,618.00

Supply meters (kgal)    Metered  Counted here  Tower
main                  5,200.000        60.000
  plant               4,900.000       100.000
    makeup-1          3,000.000     3,000.000  CT-1
    makeup-2          1,800.000     1,800.000  CT-2
  offices               240.000       240.000

Drain meters (kgal)  Metered  Counted here  Tower
blowdown-1           600.000       600.000  CT-1
blowdown-2            unread         0.000  CT-2

Towers (kgal)     Intake  Drainage     Credit  Discharge  Basis
CT-1           3,000.000   600.000  2,400.000    600.000  measured
CT-2           1,800.000     0.000    450.000  1,350.000  fallback

Strength (mg/L)  Samples   Mean  Limit  Excess (lb)
CT-1, TDS              2  2,200  1,500    3,502.800
CT-1, chloride         1    380    400        0.000
CT-2, TDS              1  1,650  1,500    1,688.850
CT-2, chloride         0      -    400        0.000

Note: meter blowdown-2 has no reading on 2026-08-01.
Note: tower CT-2 gets the fallback credit, because meter blowdown-2 is in doubt.
Note: a fallback tower's intake and drainage leave out what's unread or doesn't fit.
Note: tower CT-2 has no chloride sample, so that wasn't assessed.
