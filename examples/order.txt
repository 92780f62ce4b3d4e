6 RC5-K1D-DRDX-1B
4 RC5-C2A-MMRR-1B
