// Shares a budget among the teams, and keeps what each has left of its share.

// A science team's terms.
pub data Team {
  // Each budget is divided among the teams in proportion to their allowances.
  allowance: Int,
  // The most unused bytes that the team can carry from one batch to the next.
  carry_limit: Int,
}

// A team's credit is its share of the latest budget, plus what it carried into that batch, less
// what the shore has confirmed since.
pub data Account { team: Team, credit: Int = 0 }

// What the team would carry into a batch that began now.
pub fn Account.carry(self) -> Int {
  claim result <= @team.carry_limit and result <= @credit
  claim result == @team.carry_limit or result == @credit

  min(@credit, @team.carry_limit)
}

// A team that was given more than its credit, from spare or urgent bytes, runs up no debt.
pub fn Account.charge(edit self, bytes: Int) { @credit = max(@credit - bytes, 0) }

// Begins a batch: each team keeps what it can carry, and gets its share of the new budget.
pub fn renew(edit accounts: [Account], budget: Size) {
  shares =
    divide(budget, accounts.map(account => Bid { weight: account.team.allowance, cap: budget }))
  for team, edit account in accounts { account.credit = account.carry() + shares[team] }
}

// Returns how many bytes each team may send, given its credit and how many it has waiting.
pub fn allot(budget: Size, accounts: [Account], demands: [Int]) -> List<Int> {
  require demands.size == accounts.size
  claim result.size == accounts.size and result.sum() <= budget
  claim every grant in result { grant >= 0 }

  // Credit comes first. With carries there can be more of it than budget.
  earned = divide(budget, List.filled_by(accounts.size, team => {
    credit = accounts[team].credit
    Bid { weight: credit, cap: min(credit, demands[team]) }
  }))

  // What's left would otherwise be wasted.
  spare = divide(budget - earned.sum(), List.filled_by(accounts.size, team => {
    Bid { weight: accounts[team].team.allowance, cap: demands[team] - earned[team] }
  }))

  var grants = copy earned
  for team, extra in spare { grants[team] += extra }

  grants
}

// A wish for up to `cap` bytes. One whose weight is 0 gets nothing.
data Bid { weight: Int, cap: Int } where weight >= 0 and cap >= 0

// Divides `total` in proportion to the bids' weights. What a bid can't take goes to the others.
fn divide(total: Size, bids: [Bid]) -> List<Int> {
  claim result.size == bids.size and result.sum() <= total
  claim every i in 0..bids.size { 0 <= result[i] <= bids[i].cap }
  claim result.sum() == total
    or every i in 0..bids.size { result[i] == bids[i].cap or bids[i].weight == 0 }

  var given = List.filled(bids.size, 0), left = total

  // Parts are rounded up, so each round either gives out the rest or fills a bid.
  while left > 0 {
    invariant given.size == bids.size and left >= 0 and given.sum() + left == total
    invariant every i in 0..bids.size { 0 <= given[i] <= bids[i].cap }

    weights = open_weight(bids, given)
    if weights == 0 { break }

    pot = left
    for i, bid in bids {
      invariant given.size == bids.size and left >= 0 and given.sum() + left == total
      invariant every j in 0..bids.size { 0 <= given[j] <= bids[j].cap }

      part = (i128(pot) * bid.weight + weights - 1) / weights
      amount = Int(min(part, min(bid.cap - given[i], left)))
      given[i] += amount
      left -= amount
    }
  }

  given
}

// The sum of the weights of the bids that can take more.
fn open_weight(bids: [Bid], given: [Int]) -> i128 {
  require given.size == bids.size
  claim result >= 0
  claim if result == 0 {
    every i in 0..bids.size { given[i] >= bids[i].cap or bids[i].weight == 0 }
  }

  var sum: i128 = 0
  for i, bid in bids {
    if given[i] < bid.cap { sum += bid.weight }
  }

  sum
}
