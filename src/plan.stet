// The maneuvers that are still to be flown: what each costs, and which can be afforded. Each burn
// leaves the craft lighter, as does routine use, so a cost depends on what comes before it.
import json { Json }
import ./rocket { Share, whole }
import ./units { Amount, Mass }

pub type Standing = required | approved | proposed

// Propellant that's kept for routine use.
pub data SetAside is Json { expected_mg: Int = 0, pessimistic_mg: Int = 0 }

// `worst` is the share of the mass that it burns at the lowest exhaust speed, and `set_aside` is
// all that's set aside by its time.
pub data Burn { standing: Standing, expected: Share, worst: Share, set_aside: SetAside }

pub fn Burn.is_committed(self) -> Bool { @standing != :proposed }

// The burns are in order of time. A list of Bools named `flown` says which of them are flown.
// `set_aside` is the whole mission's, including what follows the last burn.
pub data Plan {
  dry_mg: Mass,
  reserve_mg: Mass,
  left: Amount,
  burns: List<Burn>,
  set_aside: SetAside,
}

pub type Outlook = expected | pessimistic

// ## Prices

// What's left after the first `count` burns, including all that's set aside.
pub spec fn Plan.left_after(self, outlook: Outlook, flown: [Bool], count: Int) -> Int {
  if count <= 0 or count > @burns.size or count > flown.size {
    return if outlook is :expected { @left.best_mg } else { @left.low_mg }
  }

  (before, burn) = (@left_after(outlook, flown, count - 1), @burns[count - 1])
  share = if outlook is :expected { burn.expected } else { burn.worst }
  if flown[count - 1] {
    before - ((@dry_mg + max(before - burn.set_aside.mg(outlook), 0)) * share).ceil_div(whole)
  } else {
    before
  }
}

fn Plan.start(self, outlook: Outlook) -> Int {
  match outlook {
    :expected => @left.best_mg
    :pessimistic => @left.low_mg
  }
}

fn Burn.share(self, outlook: Outlook) -> Share {
  match outlook {
    :expected => @expected
    :pessimistic => @worst
  }
}

pub fn SetAside.mg(self, outlook: Outlook) -> Int {
  claim result == if outlook is :expected { @expected_mg } else { @pessimistic_mg }

  match outlook {
    :expected => @expected_mg
    :pessimistic => @pessimistic_mg
  }
}

// `mass_mg` is the craft's mass as the burn begins.
pub data Price is Json { mass_mg: Int, cost_mg: Int }

// A plan may overdraw the tank, but the craft is never lighter than when it's empty.
fn Plan.price(self, outlook: Outlook, left_mg: Int, burn: Burn) -> Price {
  mass_mg = @dry_mg + max(left_mg - burn.set_aside.mg(outlook), 0)
  Price { mass_mg, cost_mg: rocket.cost(mass_mg, burn.share(outlook)) }
}

// Prices every burn, whether or not it's flown, at the mass that the flown ones before it leave.
pub fn Plan.prices(self, outlook: Outlook, flown: [Bool]) -> List<Price> {
  require flown.size == @burns.size
  claim result.size == @burns.size
  claim every i in 0..@burns.size { @is_priced(outlook, flown, i, result[i]) }

  var left_mg = @start(outlook), prices = List<Price>()
  for at, burn in @burns {
    invariant left_mg == @left_after(outlook, flown, at) and prices.size == at

    price = @price(outlook, left_mg, burn)
    if flown[at] { left_mg -= price.cost_mg }
    prices.push(price)
  }

  prices
}

spec fn Plan.is_priced(self, outlook: Outlook, flown: [Bool], at: Int, price: Price) -> Bool {
  0 <= at < @burns.size
    and price.mass_mg
      == @dry_mg + max(@left_after(outlook, flown, at) - @burns[at].set_aside.mg(outlook), 0)
    and price.cost_mg
      == (
        price.mass_mg * if outlook is :expected { @burns[at].expected } else { @burns[at].worst }
      ).ceil_div(whole)
}

// What the burns and routine use leave above the reserve. It's negative if they dip into it.
pub fn Plan.margin(self, outlook: Outlook, flown: [Bool]) -> Int {
  require flown.size == @burns.size
  claim result == @left_after(outlook, flown, @burns.size) - @set_aside.mg(outlook) - @reserve_mg

  var left_mg = @start(outlook)
  for at, burn in @burns {
    if flown[at] { left_mg -= @price(outlook, left_mg, burn).cost_mg }
  }

  left_mg - @set_aside.mg(outlook) - @reserve_mg
}

pub fn Plan.committed(self) -> List<Bool> {
  claim every i, burn in @burns { result.get(i) == (burn.standing is :required | :approved) }

  @burns.map(burn => burn.is_committed())
}

// ## Approval

pub spec fn Plan.is_covered(self, flown: [Bool]) -> Bool {
  @left_after(:pessimistic, flown, @burns.size) >= @set_aside.pessimistic_mg + @reserve_mg
}

fn Plan.covers(self, flown: [Bool]) -> Bool {
  require flown.size == @burns.size
  claim result == @is_covered(flown)

  @margin(:pessimistic, flown) >= 0
}

// Every burn that's required or approved, and one more.
pub spec fn Plan.committed_and(self, extra: Int) -> [Bool] {
  range_list(0, @burns.size).map(i => i == extra or @burns[i].standing is :required | :approved)
}

pub fn Plan.can_approve(self, at: Size) -> Bool {
  require at < @burns.size
  claim result == @is_covered(@committed_and(at))

  var flown = @committed()
  flown[at] = true
  @covers(flown)
}

// The worst case of the routine use before burn `at`. Past the last burn, it's the whole mission's.
pub spec fn Plan.worst_routine_before(self, at: Int) -> Int {
  if at < 0 { return 0 }
  if at < @burns.size { @burns[at].set_aside.pessimistic_mg } else { @set_aside.pessimistic_mg }
}

// What the tank holds as a stretch of routine use begins, and as it ends.
pub data Stretch { first_mg: Int, last_mg: Int }

// Whether the mission could really go this way, with stretch i before burn i, and one more after
// them all. It begins with at least the pessimistic estimate. A stretch or a burn may take anything
// from nothing to its worst case.
pub spec fn Plan.is_possible(self, flown: [Bool], stretches: [Stretch]) -> Bool {
  flown.size == @burns.size
    and stretches.size == @burns.size + 1
    and stretches[0].first_mg >= @left.low_mg
    and every i, stretch in stretches {
      0
        <= stretch.first_mg - stretch.last_mg
        <= @worst_routine_before(i) - @worst_routine_before(i - 1)
    }
    and every i in 0..@burns.size {
      0
        <= (stretches[i].last_mg - stretches[i + 1].first_mg) * whole
        <= if flown[i] { (@dry_mg + stretches[i].last_mg) * @burns[i].worst } else { 0 }
    }
}

// The harm that approval guards against: the craft never dips into its reserve, at any point.
pub proof fn reserve_is_never_touched(plan: Plan, flown: [Bool], stretches: [Stretch]) {
  require plan.is_covered(flown), plan.is_possible(flown, stretches)
  claim every stretch in stretches { stretch.first_mg >= stretch.last_mg >= plan.reserve_mg }

  pessimism_holds(plan, flown, stretches, plan.burns.size)
}

proof fn pessimism_holds(plan: Plan, flown: [Bool], stretches: [Stretch], count: Int) {
  require plan.is_possible(flown, stretches), 0 <= count <= plan.burns.size
  claim every i in 0..=count {
    stretches[i].last_mg
      >= plan.left_after(:pessimistic, flown, count) - plan.worst_routine_before(count)
  }

  if count > 0 { pessimism_holds(plan, flown, stretches, count - 1) }
}

// ## Firings

// The next burn to be flown leaves the plan, and its firing takes `used_mg` from the tank. If
// that's just its price, the plan leaves what it did before, so the burn is charged once. If it's
// less, the plan leaves at least as much, and if it's more, at most.
pub proof fn firing_replaces_planned_cost(
  before: Plan,
  after: Plan,
  outlook: Outlook,
  flown: [Bool],
  at: Size,
  used_mg: Int,
) {
  require flown.size == before.burns.size, flown.find(true) == at
  require after.dry_mg == before.dry_mg, after.burns == before.burns.without(at)
  require after.start(outlook) == before.start(outlook) - used_mg

  spec price_mg = before.prices(outlook, flown)[at].cost_mg
  spec was_left = before.left_after(outlook, flown, before.burns.size)
  spec is_left = after.left_after(outlook, flown.without(at), after.burns.size)
  claim if used_mg <= price_mg { is_left >= was_left }
  claim if used_mg >= price_mg { is_left <= was_left }

  nothing_is_used_before(before, outlook, flown, at)
  later_burns_keep_order(before, after, outlook, flown, at, after.burns.size)
}

proof fn nothing_is_used_before(plan: Plan, outlook: Outlook, flown: [Bool], count: Int) {
  require 0 <= count <= flown.size, every i in 0..count { not flown[i] }
  claim plan.left_after(outlook, flown, count) == plan.start(outlook)

  if count > 0 { nothing_is_used_before(plan, outlook, flown, count - 1) }
}

// Whichever plan has more left once burn `at` is past has no less after each of the later burns.
proof fn later_burns_keep_order(
  before: Plan,
  after: Plan,
  outlook: Outlook,
  flown: [Bool],
  at: Size,
  count: Int,
) {
  require flown.size == before.burns.size, at <= count < flown.size
  require after.dry_mg == before.dry_mg, after.burns == before.burns.without(at)

  spec first_gain =
    after.left_after(outlook, flown.without(at), at) - before.left_after(outlook, flown, at + 1)
  spec gain = after.left_after(outlook, flown.without(at), count)
    - before.left_after(outlook, flown, count + 1)
  claim if first_gain >= 0 { gain >= 0 }
  claim if first_gain <= 0 { gain <= 0 }

  if count > at {
    later_burns_keep_order(before, after, outlook, flown, at, count - 1)
  }
}

// ## Ranking

// Says which burns fit. The required ones are served first, then the approved and then the
// proposed, in the order that `by_priority` gives their positions.
pub fn Plan.fitting(self, by_priority: [Size]) -> List<Bool> {
  require every at in by_priority { at < @burns.size }
  proved require by_priority.all_distinct(at => at)
  claim result.size == @burns.size

  // What fits can all be flown together, and with every required burn.
  claim if result.has(true) {
    @is_covered(result) and every i, burn in @burns {
      if burn.standing is :required { result[i] }
    }
  }

  // While the commitments are covered, they all fit. Once they aren't, no proposal does.
  claim every i, burn in @burns {
    if @is_covered(@committed()) {
      if burn.standing is :required | :approved { result[i] }
    } else {
      if burn.standing is :proposed { not result[i] }
    }
  }

  // No request takes a required burn's place.
  claim every i, burn in @burns {
    if burn.standing is :required and @is_covered(@required()) { result[i] }
  }

  // Nor does it take that of a request of higher priority.
  claim if @is_covered(@committed()) {
    @serves_in_order(result, :proposed, by_priority, by_priority.size)
  } else if @is_covered(@required()) {
    @serves_in_order(result, :approved, by_priority, by_priority.size)
  }

  committed = @committed()
  if @covers(committed) { return @fill(committed, :proposed, by_priority) }

  required = @required()
  if @covers(required) { return @fill(required, :approved, by_priority) }
  List.filled(@burns.size, false)
}

pub fn Plan.required(self) -> List<Bool> { @burns.map(burn => burn.standing is :required) }

// Whether each burn of this standing, among the first `count`, fits exactly when it would be
// covered if all that rank below it were dropped.
pub spec fn Plan.serves_in_order(
  self,
  fits: [Bool],
  standing: Standing,
  by_priority: [Size],
  count: Int,
) -> Bool {
  every rank, at in by_priority {
    if rank < count and @burns.get(at)?.standing == standing {
      fits.get(at) == @is_covered(@down_to(rank, fits, standing, by_priority))
    }
  }
}

// The burn that has this rank, with those that fit and are served before it.
pub spec fn Plan.down_to(
  self,
  rank: Int,
  fits: [Bool],
  standing: Standing,
  by_priority: [Size],
) -> [Bool] {
  range_list(0, @burns.size).map(i => {
    is_ahead = @burns[i].standing != standing
      or any higher, at in by_priority { higher < rank and at == i }
    by_priority.get(rank) == i or (is_ahead and fits.get(i) == true)
  })
}

// Adds each burn of this standing to `base` in turn, if it's still covered.
fn Plan.fill(self, base: [Bool], standing: Standing, by_priority: [Size]) -> List<Bool> {
  require base.size == @burns.size, every at in by_priority { at < @burns.size }
  proved require @is_covered(base), by_priority.all_distinct(at => at)
  proved require every i, burn in @burns {
    if burn.standing == standing { not base[i] }
  }

  claim @extends(result, base, standing)
  claim @serves_in_order(result, standing, by_priority, by_priority.size)

  var flown = copy base
  for rank, at in by_priority {
    invariant every i, burn in @burns {
      if flown[i] and burn.standing == standing {
        any higher in 0..rank { by_priority[higher] == i }
      }
    }

    // Each burn that has had its turn is settled.
    invariant @serves_in_order(flown, standing, by_priority, rank)

    if @burns[at].standing != standing { continue }

    spec before = flown
    var tried = copy flown
    tried[at] = true
    spec asked = tried
    if @covers(tried) { flown = tried }

    // This burn was tried with just those ahead of it, and doesn't change what they were tried
    // with.
    prove identical(@down_to(rank, flown, standing, by_priority), asked)
    prove every higher in 0..rank {
      @down_to(higher, flown, standing, by_priority)
        == @down_to(higher, before, standing, by_priority)
    }
  }

  flown
}

spec fn Plan.extends(self, flown: [Bool], base: [Bool], standing: Standing) -> Bool {
  flown.size == base.size == @burns.size and @is_covered(flown) and every i, burn in @burns {
    flown[i] == base[i] or (flown[i] and burn.standing == standing)
  }
}
