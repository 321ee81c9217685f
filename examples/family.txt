Garden                    Prepaid  On arrival    Total
  Thu 1 Jul 2027
    Room rate              120.00
    Ann, aged 41         included
    Ben, aged 39         included
    Leo, aged 9             20.00
    Mia, aged 2              0.00
    Fourth night free     -140.00
    Breakfast               35.00
    Service                  3.50
    City tax                             5.00
    Total for the night     38.50        5.00    43.50
  Fri 2 Jul 2027
    Room rate              150.00
    Ann, aged 41         included
    Ben, aged 39         included
    Leo, aged 9             20.00
    Mia, aged 2              0.00
    Breakfast               35.00
    Service                 20.50
    City tax                             5.00
    Total for the night    225.50        5.00   230.50
  Sat 3 Jul 2027
    Room rate              150.00
    Ann, aged 41         included
    Ben, aged 39         included
    Leo, aged 9             20.00
    Mia, aged 2              0.00
    Breakfast               35.00
    Service                 20.50
    City tax                             5.00
    Total for the night    225.50        5.00   230.50
  Sun 4 Jul 2027
    Room rate              130.00
    Ann, aged 41         included
    Ben, aged 39         included
    Leo, aged 9             20.00
    Mia, aged 2              0.00
    Breakfast               35.00
    Service                 18.50
    City tax                             5.00
    Total for the night    203.50        5.00   208.50
Total for Garden           693.00       20.00   713.00

Attic                     Prepaid  On arrival    Total
  Thu 1 Jul 2027
    Room rate                           80.00
    Rosa, aged 68                    included
    Sam, aged 15                     included
    Early bird                          -8.00
    Service                              7.20
    City tax                             2.50
    Total for the night      0.00       81.70    81.70
  Fri 2 Jul 2027
    Room rate                           95.00
    Rosa, aged 68                    included
    Sam, aged 15                     included
    Early bird                          -9.50
    Service                              8.55
    City tax                             2.50
    Total for the night      0.00       96.55    96.55
  Sat 3 Jul 2027
    Room rate                           95.00
    Rosa, aged 68                    included
    Sam, aged 15                     included
    Service                              9.50
    City tax                             2.50
    Total for the night      0.00      107.00   107.00
  Sun 4 Jul 2027
    Room rate                           80.00
    Rosa, aged 68                    included
    Sam, aged 15                     included
    Service                              8.00
    City tax                             2.50
    Total for the night      0.00       90.50    90.50
Total for Attic              0.00      375.75   375.75

Total for the stay         693.00      395.75  1088.75
