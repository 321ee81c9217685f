Garden                    Prepaid  On arrival   Total
  Thu 1 Jul 2027
    Room rate              120.00
    Ann, aged 41         included
    Ben, aged 39         included
    Leo, aged 9             20.00
    Mia, aged 2              0.00
    Total for the night    140.00        0.00  140.00
  Fri 2 Jul 2027
    Room rate              150.00
    Ann, aged 41         included
    Ben, aged 39         included
    Leo, aged 9             20.00
    Mia, aged 2              0.00
    Total for the night    170.00        0.00  170.00
  Sat 3 Jul 2027
    Room rate              150.00
    Ann, aged 41         included
    Ben, aged 39         included
    Leo, aged 9             20.00
    Mia, aged 2              0.00
    Total for the night    170.00        0.00  170.00
  Sun 4 Jul 2027
    Room rate              130.00
    Ann, aged 41         included
    Ben, aged 39         included
    Leo, aged 9             20.00
    Mia, aged 2              0.00
    Total for the night    150.00        0.00  150.00
Total for Garden           630.00        0.00  630.00

Attic                     Prepaid  On arrival   Total
  Thu 1 Jul 2027
    Room rate                           80.00
    Rosa, aged 68                    included
    Sam, aged 15                     included
    Total for the night      0.00       80.00   80.00
  Fri 2 Jul 2027
    Room rate                           95.00
    Rosa, aged 68                    included
    Sam, aged 15                     included
    Total for the night      0.00       95.00   95.00
  Sat 3 Jul 2027
    Room rate                           95.00
    Rosa, aged 68                    included
    Sam, aged 15                     included
    Total for the night      0.00       95.00   95.00
  Sun 4 Jul 2027
    Room rate                           80.00
    Rosa, aged 68                    included
    Sam, aged 15                     included
    Total for the night      0.00       80.00   80.00
Total for Attic              0.00      350.00  350.00

Total for the stay         630.00      350.00  980.00
