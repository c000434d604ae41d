import ./stamps { Rank }

data Card { number: u8 }

Card is Ranked {
  fn order(self) -> Rank { @number }
}

test "settling sorts all that was added" (rounds: List<List<u8>>) {
  var pile = Pile<Card> {}, all = List<u8>()
  for round in rounds {
    for number in round { pile.add(Card { number }) }
    all.extend(round)
    expect pile.sorted.last()?.number == all.max()

    before = copy pile.sorted
    kept = pile.settle()
    expect pile.sorted[..kept] == before[..kept]
    expect pile.sorted.map(card => card.number) == all.sorted() and pile.loose == []
  }
}
