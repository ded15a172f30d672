// How an account is written in a snapshot.

part of shares

pub data SavedAccount {
  team: Team,
  // The credit, less the spare bytes that are used. At most one of those two is more than 0.
  credit: Int = 0,
  share: Size = 0,
  // This is none for a team that doesn't keep pace.
  spare: Size? = none,
  share_remainder: Remainder = 0,
  grant_remainder: Remainder = 0,
}

pub fn Account.saved(self) -> SavedAccount {
  claim result.restored() == self

  SavedAccount {
    team: @team,
    credit: @credit - @spare_used,
    share: @share,
    spare: if @keeps_pace { @spare } else { none },
    share_remainder: @share_remainder,
    grant_remainder: @grant_remainder,
  }
}

// Returns none if the team has used more spare bytes than it was given.
pub fn SavedAccount.restored(self) -> Account? {
  spare = @spare else 0
  if @credit < -spare { return none }
  Account {
    team: @team,
    share: @share,
    credit: max(@credit, 0),
    keeps_pace: @spare is not none,
    spare,
    spare_used: max(-@credit, 0),
    share_remainder: @share_remainder,
    grant_remainder: @grant_remainder,
  }
}
