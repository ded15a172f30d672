type Allowance = Int where 1 <= it <= 4
type Allowances = List<Allowance> where 1 <= it.size <= 40

// The numbers are small, so that teams often tie.
test "the heaviest team is the one that a search finds" (
  allowances: Allowances,
  changes: [(u8, u8)],
) {
  var ranking = Ranking.new(allowances.map(allowance => Int(allowance)))
  var amounts = List.filled(allowances.size, 0)
  expect ranking.heaviest() == allowances.size - 1

  for (who, how_much) in changes {
    (team, amount) = (Int(who) % allowances.size, Int(how_much) % 5)
    ranking.add(team, amount - amounts[team])
    amounts[team] = amount
    in_twelfths = List.filled_by(amounts.size, i => (12 * amounts[i] / allowances[i], i))
    expect ranking.heaviest() == in_twelfths.max()?.1
  }
}
