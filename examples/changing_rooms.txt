Garden                    Prepaid  On arrival   Total
  Thu 1 Jul 2027
    Room rate              100.00
    Ann, aged 41         included
    Ben, aged 39         included
    Leo, aged 9             10.00
    City tax                             6.00
    Total for the night    110.00        6.00  116.00
  Fri 2 Jul 2027
    Room rate              100.00
    Ann, aged 41         included
    Ben, aged 39         included
    Leo, aged 9             10.00
    City tax                             6.00
    Total for the night    110.00        6.00  116.00
  Sat 3 Jul 2027
    Room rate              100.00
    Ann, aged 41         included
    Ben, aged 39         included
    City tax                             4.00
    Total for the night    100.00        4.00  104.00
  Sun 4 Jul 2027
    Room rate              100.00
    Ann, aged 41         included
    Ben, aged 39         included
    City tax                             0.00
    Total for the night    100.00        0.00  100.00
Total for Garden           420.00       16.00  436.00

Attic                     Prepaid  On arrival   Total
  Sat 3 Jul 2027
    Room rate               80.00
    Rosa, aged 68        included
    Leo, aged 9          included
    City tax                             4.00
    Total for the night     80.00        4.00   84.00
  Sun 4 Jul 2027
    Room rate               70.00
    Rosa, aged 68        included
    Leo, aged 9          included
    City tax                             2.00
    Total for the night     70.00        2.00   72.00
Total for Attic            150.00        6.00  156.00

Total for the stay         570.00       22.00  592.00
