Line  Quantity  Code                List  Discounts  Surcharge      Net     Total
   1         6  RC5-K1D-DRDX-1B  1658.69     512.32       6.97  1153.34   6920.04
   2         4  RC5-C2A-MMRR-1B  4173.84    1289.20      14.78  2899.42  11597.68

Controllers                      10
Order total                18517.72  EUR
Of which copper surcharge    100.94  EUR

Part     Name                   Units  Included  Lines
CPU-1    Standard processor         6         6  1
CPU-2    Fast processor             4         0  2
DI-16    16 digital inputs         12         0  1
RO-8     8 relay outputs           14         0  1, 2
AX-2     Two-axis motion            8         0  2
TB-20    20-pin connector          42        12  1, 2
RACK-4   4-slot rack               16         6  1, 2
RACK-9   9-slot rack                4         0  2
PS-AC75  75 W supply, 230 V AC      4         0  2
PS-DC40  40 W supply, 24 V DC       6         6  1

Quote for RC5-K1D-DRDX-1B

Item                    Basis                    EUR  Characters
  Starter kit           option                850.00  K1@5-6
  Standard processor    1 CPU-1, included       0.00  K1@5-6
  16 digital inputs     2 DI-16 at 145.00     290.00  D@9 D@11
  8 relay outputs       1 RO-8 at 189.50      189.50  R@10
  20-pin connector      2 TB-20, included       0.00  K1@5-6
  20-pin connector      1 TB-20 at 18.40       18.40  D@9 R@10 D@11
  4-slot rack           1 RACK-4, included      0.00  K1@5-6
  40 W supply, 24 V DC  1 PS-DC40, included     0.00  K1@5-6
  4-slot rack           1 RACK-4 at 160.00    160.00  K1@5-6 D@9 R@10 D@11
Hardware                                     1507.90
  Conformal coating     6% of 1507.90          90.47  1@14
  48-hour burn-in       4% of 1507.90          60.32  B@15
List price                                   1658.69
  Distributor discount  25% of 1658.69       -414.67  RC5-K1D-DRDX-1B@1-15
  Project discount      5% of 1244.02         -62.20  RC5-K1D-DRDX-1B@1-15
  Volume discount       3% of 1181.82         -35.45  RC5-K1D-DRDX-1B@1-15
After discounts                              1146.37
  Copper surcharge      0.905 kg at 7.7/kg      6.97  K1@5-6 D@9 R@10 D@11
Net price                                    1153.34

1 RACK-4  4 of 4 slots  1 CPU-1, 2 DI-16, 1 RO-8
1 RACK-4  1 of 4 slots  1 PS-DC40
Power     19 of 40 W

Quote for RC5-C2A-MMRR-1B

Item                     Basis                     EUR  Characters
  Fast processor         1 CPU-2 at 1180.00    1180.00  C2@5-6
  8 relay outputs        2 RO-8 at 189.50       379.00  R@11 R@12
  Two-axis motion        2 AX-2 at 720.00      1440.00  M@9 M@10
  20-pin connector       6 TB-20 at 18.40       110.40  M@9 M@10 R@11 R@12
  4-slot rack            1 RACK-4 at 160.00     160.00  C2@5-6 A@7 M@9 M@10 R@11 R@12
  9-slot rack            1 RACK-9 at 290.00     290.00  C2@5-6 A@7 M@9 M@10 R@11 R@12
  75 W supply, 230 V AC  1 PS-AC75 at 235.00    235.00  C2@5-6 A@7 M@9 M@10 R@11 R@12
Hardware                                       3794.40
  Conformal coating      6% of 3794.40          227.66  1@14
  48-hour burn-in        4% of 3794.40          151.78  B@15
List price                                     4173.84
  Distributor discount   25% of 4173.84       -1043.46  RC5-C2A-MMRR-1B@1-15
  Project discount       5% of 3130.38         -156.52  RC5-C2A-MMRR-1B@1-15
  Volume discount        3% of 2973.86          -89.22  RC5-C2A-MMRR-1B@1-15
After discounts                                2884.64
  Copper surcharge       1.92 kg at 7.7/kg       14.78  C2@5-6 A@7 M@9 M@10 R@11 R@12
Net price                                      2899.42

1 RACK-4  4 of 4 slots  1 CPU-2, 1 AX-2
1 RACK-9  6 of 9 slots  1 AX-2, 1 PS-AC75, 2 RO-8
Power     50 of 75 W
