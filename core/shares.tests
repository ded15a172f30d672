fn account(allowance: Int, credit: Int = 0, carry_limit: Int = 0) -> Account {
  Account { team: Team { allowance, carry_limit }, credit }
}

fn grants_of(budget: Size, accounts: [Account], demands: [Int]) -> List<Int> {
  var edited = copy accounts
  allot(budget, edit edited, demands, spent: List.filled(accounts.size, 0))
}

test "a budget is shared by allowance, on top of what's carried" {
  var accounts = [
    account(30, credit: 500, carry_limit: 70),
    account(10, credit: 5, carry_limit: 70),
  ]
  renew(edit accounts, Usage {}, 400)
  expect accounts.map(each_team => each_team.credit) == [70 + 300, 5 + 100]
}

test "a budget that's short is shared by credit" {
  expect grants_of(100, [account(1, credit: 150), account(1, credit: 50)], [999, 999]) == [75, 25]
}

test "what a team can't use goes to the others, by allowance" {
  accounts = [account(60, credit: 60), account(30, credit: 30), account(10, credit: 10)]
  expect grants_of(100, accounts, [20, 999, 999]) == [20, 60, 20]
  expect grants_of(100, accounts, [20, 35, 999]) == [20, 35, 45]
  expect grants_of(100, accounts, [1, 2, 3]) == [1, 2, 3]
}

test "the largest numbers don't overflow" {
  most = 1 << 56
  count = each(256, 1 << 16)
  var accounts = List.filled(count, account(most, credit: most, carry_limit: most))
  renew(edit accounts, Usage {}, most)
  expect grants_of(most, accounts, List.filled(count, most)) == List.filled(count, most / count)
}

test "a budget is used up, unless every team has all it wants" (
  budget: u16,
  teams: List<(u8, u16, u16)>,
) {
  accounts = teams.map(((allowance, credit, _)) => account(Int(allowance) + 1, credit))
  demands = teams.map(((_, _, demand)) => Int(demand))
  grants = grants_of(budget, accounts, demands)
  expect grants.sum() == min(Int(budget), demands.sum())
  for team, grant in grants { expect grant <= demands[team] }
}
