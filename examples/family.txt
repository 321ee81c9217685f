Garden                   Prepaid  On arrival   Total
  Thu 1 Jul 2027
    Room rate             120.00
    Total for the night   120.00        0.00  120.00
  Fri 2 Jul 2027
    Room rate             150.00
    Total for the night   150.00        0.00  150.00
  Sat 3 Jul 2027
    Room rate             150.00
    Total for the night   150.00        0.00  150.00
  Sun 4 Jul 2027
    Room rate             130.00
    Total for the night   130.00        0.00  130.00
Total for Garden          550.00        0.00  550.00

Attic                    Prepaid  On arrival   Total
  Thu 1 Jul 2027
    Room rate                          80.00
    Total for the night     0.00       80.00   80.00
  Fri 2 Jul 2027
    Room rate                          95.00
    Total for the night     0.00       95.00   95.00
  Sat 3 Jul 2027
    Room rate                          95.00
    Total for the night     0.00       95.00   95.00
  Sun 4 Jul 2027
    Room rate                          80.00
    Total for the night     0.00       80.00   80.00
Total for Attic             0.00      350.00  350.00

Total for the stay        550.00      350.00  900.00
