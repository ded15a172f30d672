// Shares a budget among the teams, and keeps what each has left of its share.

part shares_saved

import ./division {
  Bid, Remainder, add_up, divide, is_rounded_part, is_valid_remainder, keeps_up, split, sum_of,
}

// A science team's terms.
pub data Team {
  // Each budget is divided among the teams in proportion to their allowances, and so is the room
  // for readings when it runs short.
  allowance: Int,
  // The most unused bytes that the team can carry from one batch to the next.
  carry_limit: Int,
}

// What has become of the latest batch.
pub data Usage {
  budget: Size = 0,
  // How many of its bytes are lost unless they're still confirmed.
  unconfirmed: Size = 0,
  // The pace of the busy team that's furthest ahead.
  lead: Pace = Pace {},
} where unconfirmed <= budget

// How much a busy team has used of its part, which is its share and its spare bytes.
pub data Pace { used: Size = 0, part: Size = 1 } where used <= part and part >= 1

// Returns the same fraction of another part, rounded down so that rounding makes no credit. The
// last byte that was used may be due to rounding too, so it never counts for more than a byte.
fn Pace.of_part(self, part: Int) -> Int {
  if @used == 0 { return 0 }
  Int((i128(@used - 1) * part + min(part, @part)) / @part)
}

// The last byte is left out here too, and only decides a tie.
fn Pace.is_ahead_of(self, other: Pace) -> Bool {
  (i128(@used - 1) * other.part, other.part) > (i128(other.used - 1) * @part, @part)
}

// What a team was given in the latest batch, and how much of that it has used.
pub data Account {
  team: Team,
  // Its share of the budget.
  share: Size = 0,
  // Its share, plus what it carried into the batch, less what the shore has confirmed since.
  credit: Int = 0,
  // Whether it was busy while another team left some of its share unused.
  keeps_pace: Bool = false,
  // How many bytes it was given beyond its credit, and how many of those are confirmed. They're
  // only counted for a team that keeps pace.
  spare: Size = 0,
  spare_used: Size = 0,
  // These are apart from the credit, so that rounding is made up even if nothing can be carried.
  // And they're apart from each other, since a team can be given a share that it doesn't use.
  share_remainder: Remainder = 0,
  grant_remainder: Remainder = 0,
}
  where credit >= 0
    and spare_used <= spare
    and (keeps_pace or spare == 0)
    and (credit == 0 or spare_used == 0)

pub fn Account.part(self) -> Int { @share + @spare }

// How much of its part the team has used. What it carried into the batch is used first, so this is
// negative while any of that is left.
fn Account.used(self) -> Int { @share - @credit + @spare_used }

// What the team would carry into a batch that began now.
pub fn Account.carry(self, usage: Usage) -> Int {
  spec usual = min(max(@credit - @lost_share(usage), 0), @team.carry_limit)

  claim usual <= result <= @team.carry_limit
  claim if not @keeps_pace or usage.lead.used == 0 { result == usual }

  min(max(@earned(usage) - @used(), 0), @team.carry_limit)
}

// How many of the batch's bytes the team may use or carry. Lost bytes aren't earned: no later batch
// has room to make them up, so they would pile up until carry limits counted and allowances didn't.
fn Account.earned(self, usage: Usage) -> Int {
  by_share = @share - @lost_share(usage)
  if not @keeps_pace { return by_share }

  // Spare bytes are free, so the team that's sent first would keep its lead for good. The other
  // busy teams therefore earn as much of their parts as it has used of its own.
  max(by_share, usage.lead.of_part(@part()))
}

// Every team loses the same fraction of its share as the link lost of the budget, whoever's bytes
// those were. It's rounded up, so that rounding makes no credit either.
fn Account.lost_share(self, usage: Usage) -> Size {
  claim 0 <= result * usage.budget - @share * usage.unconfirmed < max(usage.budget, 1)
  claim if usage.unconfirmed == usage.budget > 0 { result == @share }

  if usage.unconfirmed == 0 { return 0 }
  Int((i128(@share) * usage.unconfirmed + usage.budget - 1) / usage.budget)
}

// Pays for confirmed bytes, which then aren't lost. They come out of the credit, and then out of
// the spare bytes. A team that was given more than those, as for urgent items, carries no debt.
pub fn Account.charge(edit self, bytes: Size, edit usage: Usage) {
  claim @has_paid(old self, bytes)
  claim usage.budget == old usage.budget
  claim usage.unconfirmed == max(old usage.unconfirmed - bytes, 0)

  from_credit = min(bytes, @credit)
  @credit -= from_credit
  @spare_used = min(@spare_used + (bytes - from_credit), @spare)
  usage.unconfirmed = max(usage.unconfirmed - bytes, 0)
  if @keeps_pace and @used() > 0 {
    pace = Pace { used: @used(), part: @part() }
    if pace.is_ahead_of(usage.lead) { usage.lead = pace }
  }
}

// Whether this is the earlier account, less these bytes.
pub spec fn Account.has_paid(self, earlier: Account, bytes: Int) -> Bool {
  @credit == max(earlier.credit - bytes, 0)
    and @spare_used == min(earlier.spare_used + max(bytes - earlier.credit, 0), earlier.spare)
    and @team == earlier.team
    and @share == earlier.share
    and @keeps_pace == earlier.keeps_pace
    and @spare == earlier.spare
    and @share_remainder == earlier.share_remainder
    and @grant_remainder == earlier.grant_remainder
}

pub fn Account.has_valid_remainders(self) -> Bool {
  is_valid_remainder(@share_remainder) and is_valid_remainder(@grant_remainder)
}

pub spec fn have_allowances(accounts: [Account]) -> Bool {
  every account in accounts { account.team.allowance >= 1 }
}

// Whether the accounts differ in nothing but their remainders, and what's noted to keep pace.
pub spec fn have_same_credit(accounts: [Account], others: [Account]) -> Bool {
  accounts.size == others.size and every i in 0..accounts.size {
    accounts[i].team == others[i].team
      and accounts[i].credit == others[i].credit
      and accounts[i].share == others[i].share
  }
}

// Whether each team's credit is what it could carry from `earlier`, plus its share of the budget.
pub spec fn is_renewed(accounts: [Account], earlier: [Account], usage: Usage, budget: Int) -> Bool {
  accounts.size == earlier.size and every i in 0..accounts.size {
    (team, share) = (earlier[i].team, accounts[i].share)
    accounts[i].team == team
      and accounts[i].credit == earlier[i].carry(usage) + share
      and is_rounded_part(share, budget, team.allowance, earlier.sum(each => each.team.allowance))
  }
}

// What a team is owed, and what it's given, when some bytes are divided.
pub spec data Portion { allowance: Int, credit: Int, bytes: Int }

pub spec fn Account.portion(self, spent: Int, bytes: Int) -> Portion {
  Portion { allowance: @team.allowance, credit: max(@credit - spent, 0), bytes }
}

// Whether a team that wanted more has had its due beside another. Until its credit is used, the
// other gets no spare bytes, and they go by credit. After that, spare bytes go by allowance.
pub spec fn Portion.is_fair_beside(self, other: Portion) -> Bool {
  if @bytes < @credit {
    other.bytes <= other.credit and keeps_up(@bytes, @credit, other.bytes, other.credit)
  } else {
    keeps_up(@bytes - @credit, @allowance, other.bytes - other.credit, other.allowance)
  }
}

// Begins a batch: each team keeps what it can carry, and gets its share of the new budget.
pub fn renew(edit accounts: [Account], usage: Usage, budget: Size) {
  proved require have_allowances(accounts)
  claim is_renewed(accounts, old accounts, usage, budget)

  var remainders = accounts.map(account => account.share_remainder)
  shares = split(budget, accounts.map(account => account.team.allowance), edit remainders)
  for team, edit account in accounts {
    account = Account {
      team: account.team,
      share: shares[team],
      credit: account.carry(usage) + shares[team],
      share_remainder: remainders[team],
      grant_remainder: account.grant_remainder,
    }
  }
}

// A number of urgent bytes and of routine bytes for each team.
pub data TeamBytes { urgent: List<Int>, routine: List<Int> }

fn TeamBytes.total(self, team: Int) -> Int { @urgent[team] + @routine[team] }

// Returns how many of its waiting bytes each team may send in a batch. The urgent ones are divided
// first, and leave their teams less credit for the routine ones. The real charge is made when
// they're confirmed.
pub fn grant(budget: Size, edit accounts: [Account], waiting: TeamBytes) -> TeamBytes {
  proved require have_allowances(accounts)
  proved require every bytes in waiting.urgent + waiting.routine { bytes >= 0 }
  claim have_same_credit(accounts, old accounts)
  claim is_granted(result, budget, accounts, waiting)

  urgent = allot(budget, edit accounts, waiting.urgent, spent: List.filled(accounts.size, 0))
  routine = allot(budget - urgent.sum(), edit accounts, waiting.routine, spent: urgent)
  granted = TeamBytes { urgent, routine }
  decide_who_keeps_pace(edit accounts, waiting, granted)
  granted
}

pub spec fn is_granted(
  granted: TeamBytes,
  budget: Int,
  accounts: [Account],
  waiting: TeamBytes,
) -> Bool {
  left = budget - granted.urgent.sum()
  is_allotted(granted.urgent, budget, accounts, waiting.urgent, List.filled(accounts.size, 0))
    and is_allotted(granted.routine, left, accounts, waiting.routine, granted.urgent)
}

// Whether the parts use up the budget or else meet every demand, and each team that wanted more has
// had its due.
spec fn is_allotted(
  parts: [Int],
  budget: Int,
  accounts: [Account],
  demands: [Int],
  spent: [Int],
) -> Bool {
  parts.size == accounts.size == demands.size == spent.size
    and parts.sum() == min(budget, demands.sum())
    and (every team in 0..parts.size { 0 <= parts[team] <= demands[team] })
    and (parts.sum() == budget or parts == demands)
    and every i in 0..parts.size {
      if parts[i] < demands[i] {
        every j in 0..parts.size {
          accounts[i].portion(spent[i], parts[i])
            .is_fair_beside(accounts[j].portion(spent[j], parts[j]))
        }
      }
    }
}

// Returns how many more bytes each team may send, given how many it has waiting, and how much of
// its credit it has already spent on this batch.
fn allot(budget: Size, edit accounts: [Account], demands: [Int], spent: [Int]) -> List<Int> {
  require demands.size == accounts.size and spent.size == accounts.size
  proved require have_allowances(accounts), every demand in demands { demand >= 0 }
  claim is_allotted(result, budget, accounts, demands, spent)
  claim have_same_credit(accounts, old accounts)

  // In each batch, either all of the urgent bytes fit or no routine ones do. So these save one of
  // its two divisions.
  if sum_of(demands) <= budget { return demands }
  if budget == 0 { return List.filled(accounts.size, 0) }

  // Credit comes first. With carries there can be more of it than budget.
  var remainders = accounts.map(account => account.grant_remainder)
  credit_bids = List.filled_by(accounts.size, team => {
    credit = max(accounts[team].credit - spent[team], 0)
    Bid { weight: credit, cap: min(credit, demands[team]) }
  })

  by_credit = divide(budget, credit_bids, edit remainders)

  // What's left would otherwise be wasted.
  allowance_bids = List.filled_by(accounts.size, team => {
    Bid { weight: accounts[team].team.allowance, cap: demands[team] - by_credit[team] }
  })

  by_allowance = divide(budget - by_credit.sum(), allowance_bids, edit remainders)

  for team, edit account in accounts { account.grant_remainder = remainders[team] }

  add_up(by_credit, by_allowance)
}

// If any team has too few bytes waiting for its share, each one that's busy keeps pace. A team is
// busy if some of its bytes are left out of the batch.
fn decide_who_keeps_pace(edit accounts: [Account], waiting: TeamBytes, granted: TeamBytes) {
  claim have_same_credit(accounts, old accounts)

  var is_any_unused = false
  for team, account in accounts {
    if waiting.total(team) < account.share { is_any_unused = true }
  }

  if not is_any_unused { return }
  for team, edit account in accounts {
    if granted.total(team) < waiting.total(team) {
      account.keeps_pace = true
      account.spare = max(granted.total(team) - account.credit, 0)
    }
  }
}
