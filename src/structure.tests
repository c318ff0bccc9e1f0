test "a cap table weighs each class, and adds up a holder's classes" {
  (pia, parent) = (Holder.person(0), Holder.company(1))
  classes = [
    ShareClass {
      issued: 10,
      votes_per_share: 10,
      capital_per_share: 1,
      holdings: [Holding { holder: pia, shares: 8 }],
    },
    ShareClass {
      issued: 90,
      votes_per_share: 0,
      capital_per_share: 2,
      holdings: [Holding { holder: pia, shares: 5 }, Holding { holder: parent, shares: 80 }],
    },
  ]

  votes = cap_table(classes, :votes)
  expect votes.total == 100 and votes.held.size == 1 and votes.held.get(pia) == 80

  capital = cap_table(classes, :capital)
  expect capital.total == 190 and capital.held.get(pia) == 18 and capital.held.get(parent) == 160
}

test "the largest class fits" {
  most = 1_000_000_000_000_000
  holdings: List<Holding> = [Holding { holder: :person(0), shares: most }]
  class = ShareClass { issued: most, votes_per_share: 1_000_000, capital_per_share: 1, holdings }
  expect "{cap_table([class, class], :votes).total}" == "2000000000000000000000"
}
