// A slow, plain reading of README.md and NOTES.md. It shares the program's types, and none of its
// functions.
import time
import ./chains { Chain }
import ./fault { Bearer }
import ./findings { Finding, Verdict }
import ./folders { charges_of }
import ./history { History, Pay, Trade }
import ./lots { Problem, ProblemId, SignOff, Visit }
import ./plan { Work }

test "verdicts, chains and idle days match the model's" (seed: u64) {
  // A generated count would mostly be too small for several problems to meet.
  for count in 5..=60 by 5 {
    drawn = history.draw(seed, count)
    for house in drawn.houses() {
      model = Model(drawn)
      expect house.lot.problems == model.problems
      expect house.visits == model.judged
      chains = model.chains()
      expect house.setbacks.map(setback => setback.chain) == chains
      expect house.setbacks.map(setback => setback.idle_days) == model.idle_days(chains)
    }
  }
}

test "costs and shares match the model's" (seed: u64) {
  for count in 20..=60 by 20 {
    drawn = history.draw(seed, count)
    (pay, model) = (drawn.draw_pay(seed), Model(drawn))
    priced = charges_of(drawn.houses()[0], history.rate_rows(pay))
    expect priced.map(charge => charge.finding)
      == model.judged.filter(finding => finding.verdict is :wasted_trip(_, _) | :rework(_))
    chains = model.chains()
    for charge in priced {
      cost = cents_for(charge.finding.visit, pay)
      expect charge.cost.units == cost
      expect charge.shares.map(share => (share.bearer, share.amount.units))
        == model.shares(chains, charge.finding, cost).filter(share => share.1 > 0)
    }
  }
}

type Model {
  trades: List<Trade>,
  window: Duration,
  sign_offs: List<SignOff>,  // These stay in the order of the rows.
  problems: List<Problem>,
  named_crews: Map<Problem, Text>,
  visits: List<Visit> = [],
  judged: List<Finding> = [],  // While a visit is being judged, these are the ones before it.
}

fn Model.new(drawn: History) -> Model {
  rows = drawn.lots[0]
  var model = Model {
    trades: drawn.trades,
    window: drawn.window_days * 24h,
    sign_offs: rows.sign_offs,
    problems: Set.of(rows.problems).keys().sorted_by(problem => {
      culprit = if problem.kind is :damage(some(work)) { Int(work) } else { -1 }
      (problem.at, problem.work, problem.kind is :damage(_), culprit, problem.note.lower_ascii())
    }),
    named_crews: rows.named_crews,
  }

  check_ins = rows.check_ins.sorted_by(
    stay => (stay.arrived, stay.left, stay.work, stay.crew[..], stay.labor, stay.worked)
  )
  for stay in check_ins { model.check_in(stay) }
  for at in 0..model.visits.size {
    verdict = model.verdict(at)
    model.judged.push(Finding { visit: model.visits[at], verdict })
  }

  model
}

fn positions(count: Size) -> List<Size> { List.filled_by(count, at => Size(at)) }

// Whether `upper` is `lower`, or covers it through any number of layers.
fn Model.is_over(self, upper: Work, lower: Work) -> Bool {
  upper == lower or @trades[upper].covers.any(layer => @is_over(layer, lower))
}

fn Model.is_same_day(self, visit: Visit, later: Visit) -> Bool {
  visit.worked
    and later.worked
    and visit.work == later.work
    and time.date(visit.arrived) == time.date(later.arrived)
    and not @problems.any(problem => {
      @is_over(later.work, problem.work) and visit.arrived < problem.at <= later.arrived
    })
}

fn Model.check_in(edit self, stay: Visit) {
  same = @visits.find_where(visit => visit.crew == stay.crew and @is_same_day(visit, stay))
  if same is some(at) {
    @visits[at].left = max(@visits[at].left, stay.left)
    @visits[at].labor += stay.labor
  } else {
    @visits.push(stay)
  }
}

fn Model.working(self, work: Work) -> List<Size> {
  positions(@visits.size).filter(at => @visits[at].worked and @visits[at].work == work)
}

fn Model.signed_off(self, work: Work, needs_pass: Bool = false) -> List<Moment> {
  @sign_offs
    .filter(each => each.work == work and (each.kind == :passed_inspection or not needs_pass))
    .map(each => each.at)
}

fn follows(visit: Visit, signed: Moment) -> Bool { (visit.arrived, visit.left) > (signed, signed) }

fn Model.settled(self, problem: Problem) -> Moment? {
  @signed_off(problem.work, problem.kind is :failed_inspection).filter(at => at > problem.at).min()
}

fn Model.mended(self, problem: Problem, now: Moment) -> Moment? {
  repairs = @working(problem.work).filter(at => problem.at < @visits[at].left)
  @signed_off(problem.work)
    .filter(signed => problem.at < signed <= now)
    .filter(signed => {
      problem.kind is :damage(_)
        or @signed_off(problem.work, needs_pass: true).has(signed)
        or repairs.any(at => @visits[at].arrived < signed or @visits[at].left <= signed)
    })
    .min()
}

fn Model.explains(self, problem: Problem, work: Work, now: Moment) -> Bool {
  if now < problem.at or not @is_over(work, problem.work) { return false }
  mended = @mended(problem, now) else return true
  if mended + @window < now { return false }
  if work == problem.work { return not (@settled(problem) is some(at) and at <= now) }
  @working(problem.work)
      .any(at => problem.at < @visits[at].left and not follows(@visits[at], mended))
    and @working(work).any(at => @visits[at].arrived < mended)
    and not @signed_off(work).any(at => mended <= at <= now)
}

fn Model.suspects(self, work: Work, now: Moment) -> List<ProblemId> {
  positions(@problems.size).filter(id => @explains(@problems[id], work, now))
}

// The visits in each day of work.
fn Model.days(self, work: Work) -> List<List<Size>> {
  var days = List<List<Size>>()
  for at in @working(work) {
    if days.find_where(day => @is_same_day(@visits[day[0]], @visits[at])) is some(same) {
      days[same].push(at)
    } else {
      days.push([at])
    }
  }

  days
}

fn Model.planned(self, work: Work) -> List<List<Size>> {
  days = @days(work)
  days
    .sorted_by(
      day => (day != days[0], not @suspects(work, @visits[day[0]].arrived).is_empty(), day[0])
    )
    .first_items(@trades[work].visits)
}

fn Model.reworked_for(self, id: ProblemId) -> List<Work> {
  @judged.filter(finding => finding.verdict == :rework(id)).map(finding => finding.visit.work)
}

fn Model.payer(self, suspects: [ProblemId], work: Work) -> ProblemId? {
  suspects.max_by(id => {
    faulty = @problems[id].work
    has_opened = @reworked_for(id).any(layer => layer != faulty and @is_over(work, layer))
    is_covered = suspects.any(
      other => @problems[other].work != faulty and @is_over(@problems[other].work, faulty)
    )
    (faulty == work, has_opened, has_opened or not is_covered, id)
  })
}

fn Model.is_finished(self, work: Work, now: Moment) -> Bool {
  @signed_off(work).any(signed => {
    signed <= now
      and not @problems.any(problem => problem.work == work and signed <= problem.at <= now)
      and not @judged.any(each => {
        each.verdict is :rework(_)
          and each.visit.work == work
          and follows(each.visit, signed)
          and each.visit.arrived < now
      })
  })
}

fn Model.verdict(self, at: Size) -> Verdict {
  (work, now) = (@visits[at].work, @visits[at].arrived)
  cause = @payer(@suspects(work, now), work)
  if not @visits[at].worked { return @trip_verdict(at, cause) }
  if at == @working(work)[0] { return :first_work }
  if @planned(work).any(day => day.has(at)) { return :planned_return }
  is_redo = @signed_off(work).any(signed => signed <= now)
  if cause is not none or is_redo { :rework(cause) } else { :overrun }
}

fn Model.trip_verdict(self, at: Size, cause: ProblemId?) -> Verdict {
  (work, now) = (@visits[at].work, @visits[at].arrived)
  trade = @trades[work]
  caller = if @days(work).count(day => day[0] < at) >= trade.visits { cause } else { none }
  unfinished = positions(@trades.size).filter(other => {
    other != work
      and (trade.after.has(other) or @is_over(work, other))
      and not @is_finished(other, now)
  })

  if not unfinished.is_empty() {
    holders = unfinished.filter_map(other => @holder(other, now))
    return :wasted_trip(:premature(unfinished), holders.min() else caller)
  }

  is_all_done = @planned(work).count(day => day[0] < at) == trade.visits
    and caller is none
    and @is_finished(work, now)
  :wasted_trip(if is_all_done { :already_finished } else { :other }, caller)
}

// A problem holds work up if it's with that work, or has had it redone.
fn Model.holder(self, work: Work, now: Moment) -> ProblemId? {
  holders =
    @suspects(work, now).filter(id => @problems[id].work == work or @reworked_for(id).has(work))
  @payer(holders, work)
}

fn Model.origin(self, id: ProblemId) -> ProblemId {
  if @parent(id) is some(parent) { @origin(parent) } else { id }
}

fn Model.parent(self, id: ProblemId) -> ProblemId? {
  problem = @problems[id]
  if problem.kind is :damage(some(culprit)) { return (try @last_repair(culprit, problem.at)).1 }

  unmended = positions(@problems.size).filter(report => {
    other = @problems[report]
    other.work == problem.work and other.at < problem.at and @mended(other, problem.at) is none
  })

  if problem.kind is :damage(none) { return unmended.max() }

  repeated = positions(id).find_where(before => {
    other = @problems[before]
    other.work == problem.work
      and other.kind is :failed_inspection
      and not (@settled(other) is some(at) and at <= problem.at)
  })

  if repeated is some(first) { return first }

  damage = unmended.filter(report => @problems[report].kind is :damage(_))
  if damage.max() is some(latest) { return latest }

  passed = try @signed_off(problem.work, needs_pass: true).filter(at => at <= problem.at).max()
  (began, cause) = try @last_repair(problem.work, problem.at)
  if passed <= began { cause } else { none }
}

// When the work's last visit began and what caused it, if it was a repair within the window.
fn Model.last_repair(self, work: Work, now: Moment) -> (Moment, ProblemId)? {
  last = @judged[try @working(work).filter(at => @visits[at].arrived < now).max()]
  :rework(some(cause)) = last.verdict else return none
  if now <= last.visit.left + @window { (last.visit.arrived, cause) } else { none }
}

fn Model.chains(self) -> List<Chain> {
  ids = positions(@problems.size)
  origins = ids.map(id => @origin(id))
  ids.filter(id => origins[id] == id).map(origin => Chain {
    origin,
    follow_ons: ids.filter(id => id != origin and origins[id] == origin),
    visits: @judged.filter(finding => {
      finding.verdict is :rework(some(id)) | :wasted_trip(_, some(id)) and origins[id] == origin
    }),
  })
}

// A crew is gone by the time that it checks out.
fn last_on_site(visit: Visit) -> Moment {
  if visit.left == visit.arrived { visit.left } else { visit.left - 1s }
}

fn Model.idle_days(self, chains: [Chain]) -> List<Int> {
  ends = chains.map(chain => {
    ([chain.origin] + chain.follow_ons).map(id => @settled(@problems[id]) else @problems[id].at)
      + chain.visits.map(finding => last_on_site(finding.visit))
  })

  var counts = List.filled(chains.size, 0)
  for day in 0..30 {
    (start, next) = (history.start_of(day), history.start_of(day + 1))
    is_busy =
      @visits.any(visit => visit.worked and visit.arrived < next and last_on_site(visit) >= start)
    if is_busy or time.date(start).weekday() > 5 { continue }
    first = positions(chains.size).find_where(at => {
      @problems[chains[at].origin].at < start and ends[at].any(end => end >= next)
    }) else continue

    counts[first] += 1
  }

  counts
}

fn cents_for(visit: Visit, pay: [Pay]) -> Int {
  rate = pay.first_where(row => row.crew == visit.crew) else panic("every drawn crew has a rate")
  max((visit.labor * rate.hourly + 1800) / 3600, rate.minimum)
}

fn Model.shares(self, chains: [Chain], finding: Finding, cents: Int) -> List<(Bearer, Int)> {
  chain = chains.first_where(each => each.visits.has(finding)) else return [(:builder, cents)]
  problem = @problems[chain.origin]
  work = if problem.kind is :damage(culprit) { culprit } else { some(problem.work) }
  at_fault =
    @visits.filter(visit => visit.worked and work == visit.work and visit.arrived < problem.at)
  if @named_crews.get(problem) is some(crew) and at_fault.any(visit => visit.crew == crew) {
    return [(:crew(crew), cents)]
  }

  shares_of(cents, at_fault)
}

fn shares_of(cents: Int, at_fault: [Visit]) -> List<(Bearer, Int)> {
  whole = at_fault.sum(visit => visit.labor)
  if whole == 0 { return [(:builder, cents)] }

  crews = Set.of(at_fault.map(visit => visit.crew)).keys().sorted_by(crew => crew.lower_ascii())
  exact = crews.map(
    crew => cents * at_fault.filter(visit => visit.crew == crew).sum(visit => visit.labor)
  )
  spare = cents - exact.sum(part => part / whole)
  rounded_up = positions(crews.size).sorted_by(at => (-(exact[at] % whole), at)).first_items(spare)
  positions(crews.size)
    .map(at => (Bearer.crew(crews[at]), exact[at] / whole + Int(rounded_up.has(at))))
}
