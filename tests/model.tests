// Runs the outbox beside a slow model that keeps a flag for every byte and has no indexes.

import random
import ../core/batch { Batch, Piece, Setback }
import ../core/forecast { Window }
import ../core/items { Fate, Id, Item, Reading }
import ../core/shares { Team }
import ../outbox { Capacity, Outbox, Problem, Progress, Totals }

const capacity = Capacity { bytes: 40, items: 8 }
const usual_teams = [Team { allowance: 3, carry_limit: 9 }, Team { allowance: 1, carry_limit: 4 }]

data Record { id: Id, item: Item, place: (Int, Id), confirmed: List<Bool>, fate: Fate? = none }

fn Record.is_thinnable(self) -> Bool {
  @item.reading is not none and not (@item.is_urgent or @item.is_essential or @confirmed.has(true))
}

fn Record.turn(self, set_back: [Setback]) -> (Bool, Bool, Bool, (Int, Id)) {
  (not @item.is_urgent, not @item.is_essential, set_back.any(each => each.id == @id), @place)
}

fn Record.unconfirmed(self) -> Int { @confirmed.count(is_set => not is_set) }

fn Record.series(self) -> (Int, Int) { (@item.team, @item.reading?.series else 0) }

fn Record.taken_at(self) -> Int { @item.reading?.taken_at else 0 }

fn fits(records: [Record]) -> Bool {
  records.sum(record => record.item.size) <= capacity.bytes and records.size <= capacity.items
}

fn room_taken(records: [Record], is_short_of_bytes: Bool) -> Int {
  if is_short_of_bytes { records.sum(record => record.item.size) } else { records.size }
}

fn next_to_thin(waiting: [Record], allowances: [Int]) -> Record {
  is_short_of_bytes = waiting.sum(record => record.item.size) > capacity.bytes
  by_team = List.filled_by(allowances.size, team => {
    waiting.filter(record => record.is_thinnable() and record.item.team == team)
  })

  taken = by_team.map(records => room_taken(records, is_short_of_bytes))
  var chosen = 0
  for team, allowance in allowances {
    if taken[team] * allowances[chosen] >= taken[chosen] * allowance { chosen = team }
  }

  thinnable = by_team[chosen]
  heaviest = thinnable.max_by(record => {
    peers = thinnable.filter(peer => peer.series() == record.series())
    (room_taken(peers, is_short_of_bytes), record.series())
  }) else panic("something can be thinned")

  line =
    thinnable.filter(peer => peer.series() == heaviest.series()).sorted_by(peer => peer.taken_at())
  if line.size <= 2 { return line[0] }
  gaps = List.filled_by(line.size - 2, i => line[i + 2].taken_at() - line[i].taken_at())
  line[1 + (gaps.find_min_by(gap => gap) else panic("there are gaps"))]
}

// Divides `total` by weight, up to each cap. `lost` is what rounding has cost each, in 2^-32 bytes.
fn divide(total: Int, weights: [Int], caps: [Int], edit lost: List<Int>) -> List<Int> {
  var parts = List.filled(weights.size, 0), left = total
  var open = List.filled_by(weights.size, i => i).filter(i => weights[i] > 0)
  while open.find_where(i => left * weights[i] >= caps[i] * open.sum(j => weights[j])) is some(at) {
    full = open.remove(at)
    parts[full] = caps[full]
    left -= caps[full]
  }

  all_weight = open.sum(i => weights[i])
  for i in open {
    parts[i] = left * weights[i] / all_weight
    lost[i] += ((left * weights[i]) << 32) / all_weight - (parts[i] << 32)
  }

  open.retain(i => parts[i] * all_weight < left * weights[i])
  while parts.sum() < total and open.find_min_by(i => -lost[i]) is some(at) {
    next = open.remove(at)
    parts[next] += 1
    lost[next] -= 1 << 32
  }

  parts
}

type Model {
  teams: List<Team>,
  // One item in this many is urgent.
  urgent_odds: Int,
  credits: List<Int>,
  // Each team's share of the latest budget, and how many bytes of that batch haven't arrived.
  shares: List<Int>,
  missing: Int = 0,
  // What each team carried into that batch, and has paid since.
  carried: List<Int>,
  paid: List<Int>,
  // Each busy team's share and spare bytes, if some team left its share unused. The rest are 0.
  parts: List<Int>,
  // The latest batch's pieces, and those of the one before.
  latest: List<Piece> = [],
  previous: List<Piece> = [],
  lost_on_shares: List<Int>,
  lost_on_batches: List<Int>,
  records: List<Record> = [],
  // The items that have left and haven't been collected, oldest first.
  departed: List<Id> = [],
  now: Int = 0,
  // How many adds have left an item to finish.
  left_to_finish: Int = 0,
}

fn Model.new(teams: [Team], urgent_odds: Int) -> Model {
  zeros = List.filled(teams.size, 0)
  Model {
    teams,
    urgent_odds,
    credits: zeros,
    shares: zeros,
    carried: zeros,
    paid: zeros,
    parts: zeros,
    lost_on_shares: zeros,
    lost_on_batches: zeros,
  }
}

fn Model.waiting(self) -> List<Record> { @records.filter(record => record.fate is none) }

fn Model.retire(edit self, id: Id, fate: Fate) {
  @records[id - 1].fate = fate
  @departed.push(id)
}

fn Model.expire(edit self) {
  for record in @waiting().sorted_by(record => record.item.deadline) {
    if record.item.deadline < @now { @retire(record.id, :expired) }
  }
}

fn Model.add(edit self, item: Item) -> Id fails Problem {
  if item.replaces is some(id) {
    earlier = @records.get(id - 1) else fail :unknown_item
    if earlier.fate is none and earlier.item.team != item.team { fail :replaces_other_team }
  }

  if @departed.size >= capacity.items { fail :collect_first }

  @expire()
  id = @records.size + 1
  var new = Record {
    id,
    item: Item { ..item, is_patient: false },
    place: (item.deadline, id),
    confirmed: List.filled(item.size, false),
  }

  staying = @waiting().filter(record => item.replaces != record.id and not record.is_thinnable())
  if not fits(staying + [new]) { fail :full }

  both_fit = fits(@waiting().filter(record => not record.is_thinnable()) + [new])
  for outdated in @waiting().filter(record => item.replaces == record.id) {
    if item.is_patient and outdated.confirmed.has(true) and both_fit {
      @left_to_finish += 1
    } else {
      @retire(outdated.id, :replaced)
    }

    if outdated.item.is_essential { new.item.is_essential = true }
    if not outdated.confirmed.has(true) and outdated.place < new.place {
      new.place = outdated.place
    }
  }

  @records.push(new)
  @thin()
  id
}

fn Model.thin(edit self) {
  var chosen = List<Id>()
  while not fits(@waiting()) {
    id = next_to_thin(@waiting(), @allowances()).id
    @records[id - 1].fate = :thinned
    chosen.push(id)
  }

  for id in chosen.reversed() {
    if fits(@waiting() + [@records[id - 1]]) { @records[id - 1].fate = none }
  }

  @departed.append(chosen.filter(id => @records[id - 1].fate == :thinned))
}

fn Model.confirm(edit self, id: Id, offset: Int, size: Int) -> Progress fails Problem {
  edit record = @records.get(id - 1) else fail :unknown_item
  has_left = record.fate is not none
  if not has_left and offset + size > record.item.size { fail :bad_range }

  for byte in offset..offset + size {
    if has_left and not bytes_of(@latest).has((id, byte)) { continue }
    if not record.confirmed[byte] { @paid[record.item.team] += 1 }
    if not record.confirmed[byte] and @missing > 0 { @missing -= 1 }
    record.confirmed[byte] = true
  }

  if has_left { return :already_gone }
  if record.confirmed.has(false) { return :partial }
  @retire(id, :delivered)
  :complete
}

// Every unconfirmed byte of one team's urgent or routine items, in the order that they should go.
fn Model.line(self, team: Int, is_urgent: Bool, set_back: [Setback] = []) -> List<(Id, Int)> {
  @waiting()
    .filter(record => record.item.team == team and record.item.is_urgent == is_urgent)
    .sorted_by(record => record.turn(set_back))
    .flat_map(record => {
      List
        .filled_by(record.item.size, byte => (record.id, byte))
        .filter(((_, byte)) => not record.confirmed[byte])
    })
}

fn bytes_of(pieces: [Piece]) -> List<(Id, Int)> {
  pieces.flat_map(piece => List.filled_by(piece.size, i => (piece.id, piece.offset + i)))
}

fn Model.allowances(self) -> List<Int> { @teams.map(team => team.allowance) }

// A share only counts for the part of its budget that wasn't lost, unless another busy team has got
// further through its part.
fn Model.carry(self, team: Int) -> Int {
  budget = @shares.sum()
  var earned = if budget == 0 { 0 } else { @shares[team] * (budget - @missing) / budget }
  paces = List.filled_by(@teams.size, i => (min(@paid[i] - @carried[i], @parts[i]), @parts[i]))
  leader =
    paces.filter(pace => pace.0 > 0).max_by(((used, part)) => (F64(used - 1) / F64(part), -part))
  if leader is some((used, part)) {
    earned = max(earned, min(used * @parts[team] / part, (used - 1) * @parts[team] / part + 1))
  }

  (@carried[team] + earned - @paid[team]).clamp(0, @teams[team].carry_limit)
}

fn Model.renew(edit self, budget: Int) {
  @carried = List.filled_by(@teams.size, team => @carry(team))
  @paid = List.filled(@teams.size, 0)
  @shares = divide(budget, @allowances(), List.filled(@teams.size, budget), edit @lost_on_shares)
  for team, share in @shares { @credits[team] = @carried[team] + share }
}

// Returns how many bytes each team sends. The urgent bytes are divided first, and then the routine
// ones: by credit as far as that goes, and after that by allowance.
fn Model.allot(edit self, budget: Int) -> List<Int> {
  count = @teams.size
  var sent = List.filled(count, 0)
  for is_urgent in [true, false] {
    wanted = List.filled_by(count, team => @line(team, is_urgent).size)
    credits = List.filled_by(count, team => max(@credits[team] - sent[team], 0))
    affordable = List.filled_by(count, team => min(wanted[team], credits[team]))
    earned = divide(budget - sent.sum(), credits, affordable, edit @lost_on_batches)
    for team in 0..count { sent[team] += earned[team] }

    unmet = List.filled_by(count, team => wanted[team] - earned[team])
    spare = divide(budget - sent.sum(), @allowances(), unmet, edit @lost_on_batches)
    for team in 0..count { sent[team] += spare[team] }
  }

  sent
}

fn reach_at(deadline: Int, team: Int, routine: [Int], windows: [Window]) -> Int {
  to_come = windows.filter(window => window.time <= deadline).sum(window => window.bytes)
  routine[team] + to_come * routine[team] / routine.sum()
}

// Returns the items to set back, in order of id, given all the bytes that each team sends.
fn Model.setbacks(self, sent: [Int], windows: [Window]) -> List<Setback> {
  routine = List.filled_by(sent.size, team => max(sent[team] - @line(team, true).size, 0))
  line = @waiting().filter(record => not record.item.is_urgent).sorted_by(record => record.turn([]))
  var set_back = List<Setback>()
  for at, record in line {
    (team, deadline) = (record.item.team, record.item.deadline)
    if routine[team] == 0 or windows.all(window => window.time < deadline) { continue }

    reach = reach_at(deadline, team, routine, windows)
    earlier = line[..at].filter(other => other.item.team == team)
    late = earlier.filter(other => set_back.any(each => each.id == other.id))
    in_time = earlier.filter(other => not late.has(other))
    var need = in_time.filter(other => other.item.is_essential).sum(other => other.unconfirmed())
    late_essential = late.filter(other => other.item.is_essential)
    if not record.item.is_essential
        and late_essential.map(other => other.item.deadline).max() is some(latest) {
      need = max(need, reach_at(latest, team, routine, windows))
    }

    need += in_time.filter(other => not other.item.is_essential).sum(other => other.unconfirmed())
    need += record.unconfirmed()
    if need > reach {
      set_back.push(Setback { id: record.id, team, short_by: need - reach })
    }
  }

  set_back.sorted_by(each => each.id)
}

// Begins a batch, and returns how many bytes each team sends in it.
fn Model.plan(edit self, budget: Int) -> List<Int> {
  @expire()
  @renew(budget)
  sent = @allot(budget)
  @missing = sent.sum()

  count = @teams.size
  waiting = List.filled_by(count, team => @line(team, true).size + @line(team, false).size)
  unused = List.filled_by(count, team => max(@shares[team] - waiting[team], 0)).sum()
  for team in 0..count {
    spare = max(sent[team] - @credits[team], 0)
    @parts[team] = if unused > 0 and waiting[team] > sent[team] { @shares[team] + spare } else { 0 }
  }

  sent
}

// Checks the outbox's batch, given what the model's `plan` has just returned.
fn Model.check_batch(self, batch: Batch, sent: [Int], budget: Int, windows: [Window]) {
  (pieces, set_back) = (batch.pieces, batch.set_back)

  // The budget is filled, by urgent bytes as far as they go.
  count = @teams.size
  urgent = List.filled_by(count, team => @line(team, true).size).sum()
  routine = List.filled_by(count, team => @line(team, false).size).sum()
  expect pieces.sum(piece => piece.size) == min(budget, urgent + routine)
  expect bytes_of(pieces.filter(piece => piece.is_urgent)).size == min(budget, urgent)
  expect pieces == pieces.sorted_by(piece => @records[piece.id - 1].turn(set_back))
  expect set_back == @setbacks(sent, windows)

  lines = List.filled_by(count, team => @line(team, true) + @line(team, false, set_back))
  for team, line in lines {
    expect bytes_of(pieces.filter(piece => piece.team == team)) == line[..sent[team]]
  }

  // No routine byte goes on spare budget while another team has both credit and data left.
  for team in 0..count {
    if sent[team] <= @line(team, true).size or sent[team] <= @credits[team] { continue }
    for other in 0..count {
      expect sent[other] >= min(@credits[other], lines[other].size)
    }
  }
}

fn Model.count(self, fate: Fate) -> Int { @records.count(record => record.fate == fate) }

fn Model.check_state(self, box: Outbox) {
  expect box.totals() == Totals {
    accepted: @records.size,
    waiting: @waiting().size,
    waiting_bytes: @waiting().sum(record => record.item.size),
    delivered: @count(:delivered),
    replaced: @count(:replaced),
    expired: @count(:expired),
    thinned: @count(:thinned),
  }

  for record in @waiting() {
    expect box.unconfirmed_bytes(record.id) == record.unconfirmed()
  }

  for team in 0..@teams.size { expect box.carry(team) == @carry(team) }
}

// Ids are drawn from near the latest, so that most name a waiting item, and a few were never
// issued.
fn Model.recent_id(self, edit rng: random.Rng) -> Id { @records.size + 1 - rng.below(9) }

fn Model.random_item(self, edit rng: random.Rng) -> Item {
  Item {
    team: rng.below(@teams.size),
    size: 1 + rng.below(if rng.below(8) == 0 { 40 } else { 7 }),
    deadline: @now + rng.below(20),
    is_urgent: rng.below(@urgent_odds) == 0,
    is_essential: rng.below(8) == 0,
    reading: if rng.below(5) > 0 {
      Reading { series: rng.below(2), taken_at: rng.below(30) }
    } else {
      none
    },
    replaces: if rng.below(5) == 0 { @recent_id(edit rng) } else { none },
  }
}

fn Model.random_windows(self, edit rng: random.Rng) -> List<Window> {
  List
    .filled_by(rng.below(6), _ => Window { time: @now + rng.below(22), bytes: rng.below(8) })
    .sorted_by(window => window.time)
}

type Outcome<T> = ok(T) | refused(Problem)

fn outcome<T: Owned>(call: fn() -> T fails Problem) -> Outcome<T> {
  :ok(call() catch problem { return :refused(problem) })
}

fn Model.add_in_both(edit self, edit box: Outbox, item: Item) {
  expect outcome(() => box.add(item, @now)) == outcome(() => @add(item))
}

// Calls `plan_ahead` if there's a list of windows, and otherwise `plan`. Returns the pieces.
fn Model.plan_in_both(
  edit self,
  edit box: Outbox,
  budget: Int,
  windows: List<Window>?,
) -> List<Piece> {
  batch = if windows is some(listed) {
    box.plan_ahead(budget, @now, listed)
  } else {
    Batch { pieces: box.plan(budget, @now), set_back: [] }
  }

  sent = @plan(budget)
  @check_batch(batch, sent, budget, windows else [])
  @previous = replace(edit @latest, batch.pieces)
  batch.pieces
}

fn Model.confirm_in_both(edit self, edit box: Outbox, id: Id, offset: Int, size: Int) {
  expect outcome(() => box.confirm(id, offset, size)) == outcome(() => @confirm(id, offset, size))
}

fn Model.collect_in_both(edit self, edit box: Outbox) {
  expect box.collect().map(departure => (departure.id, departure.item, departure.fate))
    == @departed.map(id => (id, @records[id - 1].item, @records[id - 1].fate else panic("it left")))
  @departed.clear()
}

fn Model.confirm_most(edit self, edit box: Outbox, pieces: [Piece], edit rng: random.Rng) {
  for piece in pieces {
    if rng.below(3) > 0 {
      @confirm_in_both(edit box, piece.id, piece.offset, piece.size)
    }
  }
}

// Confirms some bytes in or near a piece of the last two batches, whatever has become of its item.
fn Model.confirm_late(edit self, edit box: Outbox, edit rng: random.Rng) {
  pieces = @latest + @previous
  piece = rng.choice(pieces) else return
  offset = rng.below(piece.offset + piece.size)
  @confirm_in_both(edit box, piece.id, offset, 1 + rng.below(piece.size + 1))
}

// Adds an item, usually a patient one, that names a waiting item, usually one that's under way.
fn Model.renew_report(edit self, edit box: Outbox, edit rng: random.Rng) {
  waiting = @waiting()
  earlier = rng.choice(waiting) else return
  if rng.below(3) > 0 {
    @confirm_in_both(edit box, earlier.id, rng.below(earlier.item.size), 1)
  }

  item = Item {
    ..@random_item(edit rng),
    team: earlier.item.team,
    replaces: earlier.id,
    is_patient: rng.below(4) > 0,
  }

  @add_in_both(edit box, item)
}

type Step =
  | add
  | add_patient
  | renew_report
  // These two confirm most of the batch at once.
  | send
  | send_with_windows
  // This leaves the batch for later steps to confirm.
  | plan_only
  | confirm_any
  | confirm_late
  | move_clock
  | expire
  | restart
  | collect

fn Model.take_step(edit self, edit box: Outbox, step: Step, edit rng: random.Rng) {
  match step {
    :add => @add_in_both(edit box, @random_item(edit rng))
    :add_patient => @add_in_both(edit box, Item { ..@random_item(edit rng), is_patient: true })
    :renew_report => @renew_report(edit box, edit rng)
    :send => {
      pieces = @plan_in_both(edit box, rng.below(25), none)
      @confirm_most(edit box, pieces, edit rng)
    }
    :send_with_windows => {
      pieces = @plan_in_both(edit box, rng.below(16), @random_windows(edit rng))
      @confirm_most(edit box, pieces, edit rng)
    }
    :plan_only => _ = @plan_in_both(edit box, rng.below(25), @random_windows(edit rng))
    :confirm_any => @confirm_in_both(edit box, @recent_id(edit rng), rng.below(5), 1 + rng.below(3))
    :confirm_late => @confirm_late(edit box, edit rng)
    :move_clock => @now += rng.below(6) - 1  // A clock can be set back.
    :expire => {
      box.expire(@now)
      @expire()
    }
    :restart => box = Outbox.restore(box.save())
    :collect => @collect_in_both(edit box)
  }
}

// The steps that a run draws from. If there are any `favored` ones, they're drawn half the time.
data Mix { steps: List<Step>, favored: List<Step> = [] }

fn Mix.draw(self, edit rng: random.Rng) -> Step {
  if not @favored.is_empty() and @favored.get(rng.below(2 * @favored.size)) is some(step) {
    return step
  }

  @steps[rng.below(@steps.size)]
}

const basic = Mix {
  steps: [Step.send, :confirm_any, :move_clock, :expire, :restart, :collect, :collect]
    + List.filled(8, Step.add),
}

const with_windows = Mix { steps: basic.steps + List.filled(2, Step.send_with_windows) }

const with_patience = Mix {
  ..with_windows,
  favored: [:renew_report, :renew_report, :add_patient, :collect],
}

const with_late_confirmations = Mix {
  ..with_windows,
  favored: [:plan_only, :renew_report, :confirm_late, :confirm_late],
}

// Returns the model after a random run, in which the outbox has to agree with it.
fn run(
  seed: u64,
  steps: Int,
  mix: Mix,
  teams: [Team] = usual_teams,
  urgent_odds: Int = 8,
) -> Model {
  var rng = random.new(seed), model = Model(teams, urgent_odds), box = Outbox.new(capacity, teams)
  for _ in 0..steps {
    step = mix.draw(edit rng)
    model.take_step(edit box, step, edit rng)
    model.check_state(box)
  }

  model.collect_in_both(edit box)
  model
}

test "the outbox agrees with the model" (seed: u64) { _ = run(seed, 80, basic) }

test "a long run agrees with the model, and meets every fate" {
  model = run(1, 3000, basic)
  for fate in Fate.all { expect model.count(fate) > 50 }
}

type Small = Int where 0 <= it <= 20
type Terms = List<(Small, Small)> where 1 <= it.size <= 6

test "any teams agree with the model, when half the items are urgent" (seed: u64, terms: Terms) {
  teams = terms.map(((allowance, carry_limit)) => Team { allowance: allowance + 1, carry_limit })
  _ = run(seed, 120, basic, teams, urgent_odds: 2)
}

test "any teams agree with the model, when most batches list windows" (seed: u64, terms: Terms) {
  teams = terms.map(((allowance, carry_limit)) => Team { allowance: allowance + 1, carry_limit })
  _ = run(seed, 120, with_windows, teams)
}

test "a long run that lists windows agrees with the model" { _ = run(1, 3000, with_windows) }

test "the outbox agrees with the model, when items are patient" (seed: u64) {
  _ = run(seed, 120, with_patience)
}

test "a long run agrees with the model, and leaves many items to finish" {
  expect run(1, 3000, with_patience).left_to_finish > 50
}

test "the outbox agrees with the model, when confirmations come late" (seed: u64) {
  _ = run(seed, 120, with_late_confirmations)
}

test "a long run with late confirmations agrees with the model" {
  _ = run(1, 3000, with_late_confirmations)
}
