// Shares a budget among the teams, and keeps what each has left of its share.

import ./division {
  Bid, Remainder, add_up, divide, is_rounded_part, is_valid_remainder, keeps_up, split,
}

// A science team's terms.
pub data Team {
  // Each budget is divided among the teams in proportion to their allowances, and so is the room
  // for readings when it runs short.
  allowance: Int,
  // The most unused bytes that the team can carry from one batch to the next.
  carry_limit: Int,
}

// What has become of the latest batch.
pub data Usage {
  budget: Size = 0,
  // How many of its bytes are lost unless they're still confirmed.
  unconfirmed: Size = 0,
  // The pace of the busy team that's furthest ahead.
  lead: Pace = Pace {},
} where unconfirmed <= budget

// How much a busy team has used of its part, which is its share and its spare bytes. What it
// carried into the batch is used first, and isn't counted.
pub data Pace { used: Size = 0, part: Size = 1 } where used <= part and part >= 1

// Returns the same fraction of another part, rounded down so that rounding makes no credit. The
// last byte that was used may be due to rounding too, so it never counts for more than a byte.
fn Pace.of_part(self, part: Int) -> Int {
  if @used == 0 { return 0 }
  Int((i128(@used - 1) * part + min(part, @part)) / @part)
}

// The last byte is left out here too, and only decides a tie.
fn Pace.is_ahead_of(self, other: Pace) -> Bool {
  (i128(@used - 1) * other.part, other.part) > (i128(other.used - 1) * @part, @part)
}

// A team's credit is its share of the latest budget, plus what it carried into that batch, less
// what the shore has confirmed since. It only goes below 0 by the `spare` bytes.
pub data Account {
  team: Team,
  credit: Int = 0,
  // Its share of the latest budget.
  share: Size = 0,
  // How many bytes it was given beyond its credit, if it was busy while another team left some of
  // its share unused.
  spare: Size? = none,
  // These are apart from the credit, so that rounding is made up even if nothing can be carried.
  // And they're apart from each other, since a team can be given a share that it doesn't use.
  share_remainder: Remainder = 0,
  grant_remainder: Remainder = 0,
}

// What the team would carry into a batch that began now. Lost bytes aren't carried: no later batch
// has room to make them up, so they would pile up until carry limits counted and allowances didn't.
pub fn Account.carry(self, usage: Usage) -> Int {
  spec usual = min(max(@credit - @lost_share(usage), 0), @team.carry_limit)

  claim usual <= result <= @team.carry_limit
  claim if @spare is none or usage.lead.used == 0 { result == usual }

  // Spare bytes are free, so the team that's sent first would keep its lead for good. The other
  // busy teams therefore earn as much of their parts as it has used of its own.
  var earned = @share - @lost_share(usage)
  if @spare is some(spare) { earned = max(earned, usage.lead.of_part(@share + spare)) }
  min(max(@credit - @share + earned, 0), @team.carry_limit)
}

// Every team loses the same fraction of its share as the link lost of the budget, whoever's bytes
// those were. It's rounded up, so that rounding makes no credit either.
fn Account.lost_share(self, usage: Usage) -> Size {
  claim 0 <= result * usage.budget - @share * usage.unconfirmed < max(usage.budget, 1)
  claim if usage.unconfirmed == usage.budget > 0 { result == @share }

  if usage.unconfirmed == 0 { return 0 }
  Int((i128(@share) * usage.unconfirmed + usage.budget - 1) / usage.budget)
}

// Pays for confirmed bytes, which then aren't lost. A team that was given more than its credit,
// from spare or urgent bytes, carries no debt.
pub fn Account.charge(edit self, bytes: Int, edit usage: Usage) {
  claim self == Account { ..old self, credit: max(old @credit - bytes, -(@spare else 0)) }
  claim usage.budget == old usage.budget
  claim usage.unconfirmed == max(old usage.unconfirmed - bytes, 0)

  @credit = max(@credit - bytes, -(@spare else 0))
  usage.unconfirmed = max(usage.unconfirmed - bytes, 0)
  if @spare is some(spare) and @credit < @share {
    pace = Pace { used: @share - @credit, part: @share + spare }
    if pace.is_ahead_of(usage.lead) { usage.lead = pace }
  }
}

pub fn Account.has_valid_remainders(self) -> Bool {
  is_valid_remainder(@share_remainder) and is_valid_remainder(@grant_remainder)
}

pub spec fn have_allowances(accounts: [Account]) -> Bool {
  every account in accounts { account.team.allowance >= 1 }
}

// Whether the accounts differ in nothing but their remainders and spare bytes.
pub spec fn have_same_credit(accounts: [Account], others: [Account]) -> Bool {
  accounts.size == others.size and every i in 0..accounts.size {
    accounts[i].team == others[i].team
      and accounts[i].credit == others[i].credit
      and accounts[i].share == others[i].share
  }
}

// Whether each team's credit is what it could carry from `earlier`, plus its share of the budget.
pub spec fn is_renewed(accounts: [Account], earlier: [Account], usage: Usage, budget: Int) -> Bool {
  accounts.size == earlier.size and every i in 0..accounts.size {
    (team, share) = (earlier[i].team, accounts[i].share)
    accounts[i].team == team
      and accounts[i].credit == earlier[i].carry(usage) + share
      and is_rounded_part(share, budget, team.allowance, earlier.sum(each => each.team.allowance))
  }
}

// What a team is owed, and what it's given, when some bytes are divided.
pub spec data Portion { allowance: Int, credit: Int, bytes: Int }

pub spec fn Account.portion(self, spent: Int, bytes: Int) -> Portion {
  Portion { allowance: @team.allowance, credit: max(@credit - spent, 0), bytes }
}

// Whether a team that wanted more has had its due beside another. Until its credit is used, the
// other gets no spare bytes, and they go by credit. After that, spare bytes go by allowance.
pub spec fn Portion.is_fair_beside(self, other: Portion) -> Bool {
  if @bytes < @credit {
    other.bytes <= other.credit and keeps_up(@bytes, @credit, other.bytes, other.credit)
  } else {
    keeps_up(@bytes - @credit, @allowance, other.bytes - other.credit, other.allowance)
  }
}

// Begins a batch: each team keeps what it can carry, and gets its share of the new budget.
pub fn renew(edit accounts: [Account], usage: Usage, budget: Size) {
  proved require have_allowances(accounts)
  claim is_renewed(accounts, old accounts, usage, budget)

  var remainders = accounts.map(account => account.share_remainder)
  shares = split(budget, accounts.map(account => account.team.allowance), edit remainders)
  for team, edit account in accounts {
    account.credit = account.carry(usage) + shares[team]
    account.share = shares[team]
    account.spare = none
    account.share_remainder = remainders[team]
  }
}

// Returns how many more bytes each team may send, given how many it has waiting, and how much of
// its credit it has already spent on this batch.
pub fn allot(budget: Size, edit accounts: [Account], demands: [Int], spent: [Int]) -> List<Int> {
  require demands.size == accounts.size and spent.size == accounts.size
  proved require have_allowances(accounts)
  claim result.size == accounts.size and result.sum() == min(budget, demands.sum())
  claim every team in 0..result.size { 0 <= result[team] <= demands[team] }
  claim result.sum() == budget or result == demands
  claim have_same_credit(accounts, old accounts)
  claim every i in 0..result.size {
    if result[i] < demands[i] {
      every j in 0..result.size {
        accounts[i].portion(spent[i], result[i])
          .is_fair_beside(accounts[j].portion(spent[j], result[j]))
      }
    }
  }

  // Credit comes first. With carries there can be more of it than budget.
  var remainders = accounts.map(account => account.grant_remainder)
  by_credit = List.filled_by(accounts.size, team => {
    credit = max(accounts[team].credit - spent[team], 0)
    Bid { weight: credit, cap: min(credit, demands[team]) }
  })

  earned = divide(budget, by_credit, edit remainders)

  // What's left would otherwise be wasted.
  by_allowance = List.filled_by(accounts.size, team => {
    Bid { weight: accounts[team].team.allowance, cap: demands[team] - earned[team] }
  })

  spare = divide(budget - earned.sum(), by_allowance, edit remainders)

  for team, edit account in accounts { account.grant_remainder = remainders[team] }

  add_up(earned, spare)
}

// Takes how many bytes each team has waiting, and how many of them are in the batch. If any team
// has too few for its share, notes the spare bytes of each that's busy, meaning that it has some
// left out.
pub fn note_spare(edit accounts: [Account], waiting: [Int], sent: [Int]) {
  require waiting.size == accounts.size and sent.size == accounts.size
  claim have_same_credit(accounts, old accounts)

  var is_any_unused = false
  for team, account in accounts {
    if waiting[team] < account.share { is_any_unused = true }
  }

  if not is_any_unused { return }
  for team, edit account in accounts {
    if sent[team] < waiting[team] { account.spare = max(sent[team] - account.credit, 0) }
  }
}
