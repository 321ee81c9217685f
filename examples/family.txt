Garden                    Prepaid  On arrival   Total
  Thu 1 Jul 2027
    Room rate              120.00
    Ann, aged 41         included
    Ben, aged 39         included
    Leo, aged 9             20.00
    Mia, aged 2              0.00
    Fourth night free     -140.00
    Breakfast               35.00
    Total for the night     35.00        0.00   35.00
  Fri 2 Jul 2027
    Room rate              150.00
    Ann, aged 41         included
    Ben, aged 39         included
    Leo, aged 9             20.00
    Mia, aged 2              0.00
    Breakfast               35.00
    Total for the night    205.00        0.00  205.00
  Sat 3 Jul 2027
    Room rate              150.00
    Ann, aged 41         included
    Ben, aged 39         included
    Leo, aged 9             20.00
    Mia, aged 2              0.00
    Breakfast               35.00
    Total for the night    205.00        0.00  205.00
  Sun 4 Jul 2027
    Room rate              130.00
    Ann, aged 41         included
    Ben, aged 39         included
    Leo, aged 9             20.00
    Mia, aged 2              0.00
    Breakfast               35.00
    Total for the night    185.00        0.00  185.00
Total for Garden           630.00        0.00  630.00

Attic                     Prepaid  On arrival   Total
  Thu 1 Jul 2027
    Room rate                           80.00
    Rosa, aged 68                    included
    Sam, aged 15                     included
    Early bird                          -8.00
    Total for the night      0.00       72.00   72.00
  Fri 2 Jul 2027
    Room rate                           95.00
    Rosa, aged 68                    included
    Sam, aged 15                     included
    Early bird                          -9.50
    Total for the night      0.00       85.50   85.50
  Sat 3 Jul 2027
    Room rate                           95.00
    Rosa, aged 68                    included
    Sam, aged 15                     included
    Total for the night      0.00       95.00   95.00
  Sun 4 Jul 2027
    Room rate                           80.00
    Rosa, aged 68                    included
    Sam, aged 15                     included
    Total for the night      0.00       80.00   80.00
Total for Attic              0.00      332.50  332.50

Total for the stay         630.00      332.50  962.50
