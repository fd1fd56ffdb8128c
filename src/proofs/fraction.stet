part of fraction

proof fn powers_agree(exponent: Int) { claim big.power(10, exponent) == Int(10).power(exponent) }
