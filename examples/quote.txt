Quote for RC5-K1D-DRDX-1B

Item                    Basis                    EUR  Characters
  Starter kit           option                850.00  K1@5-6
  Standard processor    1 CPU-1, included       0.00  K1@5-6
  16 digital inputs     2 DI-16 at 145.00     290.00  D@9 D@11
  8 relay outputs       1 RO-8 at 189.50      189.50  R@10
  20-pin connector      2 TB-20, included       0.00  K1@5-6
  20-pin connector      1 TB-20 at 18.40       18.40  D@9 R@10 D@11
  4-slot rack           1 RACK-4, included      0.00  K1@5-6
  40 W supply, 24 V DC  1 PS-DC40, included     0.00  K1@5-6
  4-slot rack           1 RACK-4 at 160.00    160.00  K1@5-6 D@9 R@10 D@11
Hardware                                     1507.90
  Conformal coating     6% of 1507.90          90.47  1@14
  48-hour burn-in       4% of 1507.90          60.32  B@15
List price                                   1658.69
  Distributor discount  25% of 1658.69       -414.67  RC5-K1D-DRDX-1B@1-15
  Project discount      5% of 1244.02         -62.20  RC5-K1D-DRDX-1B@1-15
After discounts                              1181.82
  Copper surcharge      0.905 kg at 7.7/kg      6.97  K1@5-6 D@9 R@10 D@11
Net price                                    1188.79

1 RACK-4  4 of 4 slots  1 CPU-1, 2 DI-16, 1 RO-8
1 RACK-4  1 of 4 slots  1 PS-DC40
Power     19 of 40 W
