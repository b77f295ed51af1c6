import ./units { price }

const charges = Charges { fixed: 10, energy: 200, demand: 3000, reactive: 40_000 }

fn credit_for(exported: Kwh, take protected: List<Charge>) -> Credit {
  apply(Terms { rate: 0.5, protected }, exported, price(exported.units, 0.5), charges)
}

test "a small credit is applied in full" {
  expect credit_for(100, [:fixed, :demand])
    == Credit { exported: 100, earned: 50, applied: 50, unused: 0 }
}

test "a large credit stops at the protected charges" {
  expect credit_for(100_000, [:fixed, :demand])
    == Credit { exported: 100_000, earned: 50_000, applied: 40_200, unused: 9800 }
  expect credit_for(100_000, [:energy, :reactive]).applied == 3010
  expect credit_for(100_000, [:fixed, :energy, :demand, :reactive]).applied == 0
}

test "with nothing protected, a bill can reach zero but not go below it" {
  expect credit_for(100_000, []).applied == charges.total()
}

test "naming a charge twice protects it once" {
  expect credit_for(100_000, [:demand, :demand]) == credit_for(100_000, [:demand])
}
