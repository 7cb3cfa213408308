// Whatever has been done to a tree, these follow the advice as a player would, and judge it by what
// the line below says and what comes to be on the wall. They use none of the gardener's reasoning.
import shading { Vec2, vec2 }
import ./aim as aiming { Tool }
import ./rules/calendar { weeks_per_year }
import ./rules/front { Front }
import ./rules/garden { Garden }
import ./rules/gardener { advise, advise_without_notches, next_job }
import ./rules/gardens { bud_near, filled, limb_of, run_until, scar_buds, tended, untying }
import ./rules/job { Forecast, Job }
import ./rules/limbs { Limb, can_reach, find, lay_out, shoot_of }
import ./rules/meddling { PlayersSlip, Slip, meddle, meddled, soft_shoots }
import ./rules/pattern { Pattern }
import ./rules/preview
import ./rules/wire { Wire }
import ./words

type Slips = List<PlayersSlip> where it.size <= 12

// How many jobs the player gets through in a week.
table Diligence | jobs: Int {
  leisurely     | 1
  steady        | 2
  eager         | 100
}

fn has_wood(limbs: [Limb], wire: Wire, at: Vec2) -> Bool {
  limbs.any(limb => limb.is_tied_to(wire) and limb.distance(at) < 0.1)
}

fn first_bare_place(limbs: [Limb], wire: Wire) -> Vec2? {
  spots = List.filled_by((wire.length() / 0.08).round().to_int_clamped(2, 99) - 2, k => {
    wire.point(F32(k + 2) * 0.08)
  })

  spots.first_where(spot => not has_wood(limbs, wire, spot))
}

// The first bare place on a wire that the tree has come to, if nothing near it is growing.
fn dead_end(limbs: [Limb], wire: Wire) -> Vec2? {
  bare = try first_bare_place(limbs, wire)
  is_reached = bare != wire.point(2 * 0.08)
    or limbs.any(limb => limb.wood.tie is not none and limb.distance(wire.from) < 0.05)
  is_growing = limbs.any(limb => {
    limb.distance(bare) < 0.5
      and (not limb.wood.is_hard or limb.ahead is :tip(_) or limb.side is :tip(_))
  })

  if is_reached and not is_growing { bare } else { none }
}

// Whether a shoot among the prunings could have been tied over a place that's left a dead end.
fn wastes_a_shoot(before: Garden, after: Garden) -> Bool {
  left = lay_out(after.tree.trunk)
  pruned = soft_shoots(lay_out(before.tree.trunk)).filter(s => find(left, s[0].wood.id) is none)
  before.wires.any(wire => {
    bare = dead_end(left, wire) else return false
    pruned.any(shoot => {
      var tied = copy before
      tied.make(:tie(shoot[0].wood.id, wire))
      can_reach(shoot, wire) and has_wood(lay_out(tied.tree.trunk), wire, bare)
    })
  })
}

// Whether a notch would wake a bud whose shoot could be tied over a wire's first bare place.
fn could_be_notched_for(garden: Garden, wire: Wire) -> Bool {
  limbs = lay_out(garden.tree.trunk)
  front = Front(wire, limbs)
  limbs.any(limb => {
    front.is_served_by_bud(limb)
      and not preview.of(garden.tree, :notch(limb.wood.id), garden.date).woken.is_empty()
  })
}

fn do_job(edit garden: Garden, job: Job) {
  (before, limbs) = (garden, lay_out(garden.tree.trunk))
  garden.make(job.move)
  expect garden != before
  match job.move {
    :tie(id, wire) => {
      shoot = shoot_of(limbs, find(limbs, id) else panic("there's no such joint"))
      expect shoot[0].wood.id == id and can_reach(shoot, wire) and before.wires.has(wire)
    }
    :untie(_) => panic("the advice never unties")
    :notch(id) => {
      expect limb_of(before, id).side is :closed and limb_of(garden, id).side is :tip(_)
    }
    :cut(id) => {
      place = find(limbs, id) else panic("there's no such joint")
      takes_tied_wood =
        limbs[place..place + limbs[place].load].any(limb => limb.wood.tie is not none)
      if takes_tied_wood { expect filled(before) < 100 }
      if job.reason is :make_way | :borrow_bud {
        stuck = before.wires.filter(wire => dead_end(limbs, wire) is not none)
        expect not stuck.any(wire => could_be_notched_for(before, wire))
      }

      // The head gardener explains just the cuts that take trained wood.
      left = Set.of(lay_out(garden.tree.trunk).map(limb => limb.wood.id))
      expect job.costs_trained_wood(limbs) == limbs.any(
        limb => not left.has(limb.wood.id) and limb.wood.is_hard and limb.wood.tie is not none
      )
      if words.why(job.reason).contains("No wire needs it") {
        expect not takes_tied_wood and not wastes_a_shoot(before, garden)
      }
    }
  }
}

// The buds that the line has said are due to wake. Those that are `open` are still waited for, and
// `made` has each of them with the garden that it was said of.
data Promises {
  open: List<Forecast> = [],
  made: List<(Garden, Forecast)> = [],
  kept_to_the_year: Int = 0,
  longest: Int = 0,
}

fn Promises.hear(edit self, garden: Garden, forecast: Forecast) {
  limbs = lay_out(garden.tree.trunk)
  bud = limbs[find(limbs, forecast.bud) else panic("there's no such joint")]
  bare = first_bare_place(limbs, forecast.wire) else panic("the wire is filled")
  expect bud.side is :closed and (bud.to - bare).length() < 0.4
  expect garden.date.year <= forecast.year <= garden.date.year + 5
  expect not could_be_notched_for(garden, forecast.wire)

  is_due = words.about_waiting(forecast).headline.ends_with("due to wake in year {forecast.year}.")
  if is_due and not @open.has(forecast) {
    @open.push(forecast)
    @made.push((garden, forecast))
    @longest = max(@longest, forecast.year - garden.date.year)
  }
}

// A bud must be awake by the end of the year that was named, unless its wire gets a shoot sooner.
fn Promises.check(edit self, garden: Garden) {
  if @open.is_empty() { return }
  limbs = lay_out(garden.tree.trunk)
  for promise in replace(edit @open, []) {
    bud = limbs[find(limbs, promise.bud) else panic("the bud was cut off")]
    expect garden.date.year <= promise.year
    if bud.side is :closed {
      @open.push(promise)
    } else if garden.date.year == promise.year {
      @kept_to_the_year += 1
    }
  }
}

// Does the week's jobs, and then lets it go by.
fn follow_for_a_week(
  edit garden: Garden,
  diligence: Diligence,
  edit promises: Promises,
  is_full: Bool,
) {
  for _ in 0..diligence.jobs {
    match advise(garden) else break {
      :job(job) => {
        do_job(edit garden, job)
        expect not is_full or filled(garden) == 100
        if job.move is :tie(_, wire) { promises.open.retain(promise => promise.wire != wire) }
      }
      :await_bud(forecast) => {
        promises.hear(garden, forecast)
        break
      }
      :await_pruning => {
        expect filled(garden) == 100 and garden.date.week < calendar.september
        break
      }
    }
  }

  if diligence is :eager { expect next_job(garden) is none }
  garden.pass_week()
  promises.check(garden)
}

// The pattern must be full after twenty years, and at every moment from when it first is.
fn follow_advice(take garden: Garden, diligence: Diligence) {
  var weeks_full = 0, promises = Promises {}
  for week in 0..23 * weeks_per_year {
    follow_for_a_week(edit garden, diligence, edit promises, weeks_full > 0)
    if filled(garden) == 100 { weeks_full += 1 } else { expect weeks_full == 0 }
    expect weeks_full > 0 or week + 1 < 20 * weeks_per_year

    // The percentage is the program's own, so the wall is looked at too.
    if week % weeks_per_year == 0 or weeks_full == 1 {
      limbs = lay_out(garden.tree.trunk)
      expect garden.wires.all(wire => first_bare_place(limbs, wire) is none) == (weeks_full > 0)
    }

    if weeks_full == 3 * weeks_per_year { return }
  }
}

test "whatever came before, the advice fills every wire within twenty years, for good" (
  pattern: Pattern,
  seed: u16,
  slips: Slips,
  diligence: Diligence,
) {
  set_time_limit(10m)
  follow_advice(meddled(Garden(pattern, seed), slips), diligence)
}

// The second has so many branches that stop short that they starve the rest, until they're cut out.
test "a lattice that was tangled for years is sorted out" {
  var garden = Garden(:lattice, 0)
  tangles: List<u8> = each([106], [242, 249])
  for weeks in tangles { meddle(edit garden, :tangle(weeks)) }
  follow_advice(garden, each(Diligence.leisurely, Diligence.eager))
}

// ## The ring

// How far a pointer reaches on a phone, and how far off a place the nearest pixel can be there.
const reach: F32 = 0.38
const near_misses = [vec2(0, 0), vec2(0.015, 0.015), vec2(-0.02, 0), vec2(0, -0.02)]

fn expect_same_move_at_ring(garden: Garden, job: Job) {
  limbs = lay_out(garden.tree.trunk)
  for miss in near_misses {
    for tool in Tool.all {
      id = tool.target(limbs, job, job.at + miss, reach) else panic("no wood is there")
      match (job.move, tool) {
        (:cut(_), :secateurs) | (:notch(_), :knife) => expect tool.move_at(id) == job.move
        (:tie(_, wire), _) => {
          // This is where the ring's spark goes, which may be a fork or a crossing.
          goal = wire.point(min(max(wire.progress(job.at), 0) + 0.4, wire.length()))
          expect aiming.of_drag(garden, limbs, id, goal + miss, job: job)?.move == some(job.move)
        }
        else => {}
      }
    }
  }
}

test "doing any job at the middle of its ring makes the move that J would" (
  pattern: Pattern,
  seed: u16,
  slips: Slips,
) {
  set_time_limit(10m)
  var garden = Garden(pattern, seed)
  for year in 0..20 {
    if slips.get(year) is some(slip) { meddle(edit garden, slip) }
    for _ in 0..weeks_per_year {
      for _ in 0..2 {
        job = next_job(garden) else break
        expect_same_move_at_ring(garden, job)
        garden.make(job.move)
      }

      garden.pass_week()
    }
  }
}

// ## Untying

test "a young ladder's arm comes off alone, and the advice still fills every wire" (seed: u16) {
  set_time_limit(10m)
  var garden = tended(:ladder, seed, calendar.july)
  (before, score) = (lay_out(garden.tree.trunk), filled(garden))
  arm = before.filter(limb => limb.is_tied_to(garden.wires[1]))
  garden.make(untying(garden, arm[arm.size / 2]))
  expect filled(garden) < score
  for k, limb in lay_out(garden.tree.trunk) {
    if arm.has(before[k]) {
      expect limb.wood.tie is none
    } else {
      expect (limb.wood, limb.from, limb.to) == (before[k].wood, before[k].from, before[k].to)
    }
  }

  follow_advice(garden, :steady)
}

// Few random slips find a tied shoot. What's untied here may harden before the advice is taken up.
test "whichever branch is untied while a tree is trained, the advice fills every wire" (
  pattern: Pattern,
  seed: u16,
  year: u8,
  week: u8,
  branch: u8,
  weeks_neglected: u8,
  diligence: Diligence,
) {
  set_time_limit(10m)
  weeks = Int(year) % 6 * weeks_per_year + 10 + week % 22
  slips: List<Slip> = [:untie(branch), :neglect(weeks_neglected % 16 * 2)]
  follow_advice(meddled(tended(pattern, seed, weeks), slips), diligence)
}

// ## Waiting for a bud

// Follows the advice, but for its notches, until the bud wakes. That must be by the year that was
// named. This gives the year that it woke in, or none if its wire got a shoot sooner.
fn leave_to_wake(edit garden: Garden, promise: Forecast) -> Int? {
  while limb_of(garden, promise.bud).side is :closed {
    for _ in 0..2 {
      some(:job(job)) = advise_without_notches(garden) else break
      if job.move is :tie(_, wire) and wire == promise.wire { return none }
      expect job.move is not :notch(_)
      garden.make(job.move)
    }

    garden.pass_week()
    expect garden.date.year <= promise.year
  }

  garden.date.year
}

// A bud is only waited for where no notch would do. So this tries every cut near a fork, and then
// scars the buds around it. The advice would end most of those waits with a notch the next spring,
// so each bud is also left to wake by itself, on a copy of its tree.
test "a bud that's said to be due in some year wakes by then, and by itself mostly in that very year" {
  set_time_limit(20m)
  var promises = Promises {}
  for pattern in Pattern.all {
    for seed in 0..7 {
      whole = tended(pattern, u16(seed), 8 * weeks_per_year + 12 * seed)
      limbs = lay_out(whole.tree.trunk)[1..]
      for limb in limbs.filter(limb => whole.wires.any(wire => limb.distance(wire.from) < 0.1)) {
        var garden = copy whole
        garden.make(:cut(limb.wood.id))
        scar_buds(edit garden, limb.from)
        for week in 0..6 * weeks_per_year {
          follow_for_a_week(edit garden, :steady, edit promises, false)
          if week >= 4 and promises.open.is_empty() { break }
        }

        expect promises.open.is_empty()
      }
    }
  }

  expect promises.made.size >= 30 and promises.kept_to_the_year > 0
  expect promises.longest == 5

  var in_that_year = 0
  for (said_of, promise) in promises.made {
    var garden = copy said_of
    if leave_to_wake(edit garden, promise) == promise.year { in_that_year += 1 }
  }

  expect in_that_year * 2 > promises.made.size
}

// On each of these, the line once said that a bud was due, and it slept on. In the first three, the
// wood ahead of it was still growing. In the fourth, its branch was cleared away in November, and
// in the last, another wire took a long shoot from ahead of it.
test "a bud whose signal can't be foreseen isn't said to be due" {
  (pattern, seed, weeks, slips): (Pattern, u16, Int, List<Slip>) = each(
    (:ladder, 2897, 146, [:cut_by_fork(194), :cut(5078)]),
    (:ladder, 586, 222, [:cut_by_fork(161), :cut(20_728)]),
    (:fan, 837, 104, [:cut(20_028)]),
    (:fan, 2556, 391, [:tangle(20), :cut_by_fork(118), :cut_by_fork(35)]),
    (:fan, 1822, 204, [:cut_by_fork(103), :tangle(21)]),
  )

  follow_advice(
    meddled(tended(pattern, seed, weeks), slips),
    each(Diligence.leisurely, :steady, :eager),
  )
}

// The advice once named a bud that already had a shoot.
test "only a sleeping bud is waited for" {
  slips: List<Slip> = [:cut_by_fork(88), :tangle(15), :cut_by_fork(107)]
  follow_advice(meddled(tended(:lattice, 5675, 55), slips), :leisurely)
}

// A ladder that has lost the top of its trunk, in the spring that a bud was said to be due in. That
// bud would be awake by now, but for one stray that was woken farther along its arm in the winter.
fn due_but_for_a_stray() -> (Garden, Forecast) {
  var garden = tended(:ladder, 4, 9 * weeks_per_year), promises = Promises {}
  stub = limb_of(garden, 40_078).from
  garden.make(:cut(40_078))
  scar_buds(edit garden, stub)
  while garden.date.week < 40 {
    follow_for_a_week(edit garden, :steady, edit promises, false)
  }

  [promise] = promises.open else panic("just one bud should be due")

  var with_no_stray = copy garden
  garden.make(:notch(bud_near(garden, vec2(0.45, 2)).wood.id))
  run_until(edit garden, 0)
  run_until(edit with_no_stray, 0)
  expect garden.date.year == promise.year and limb_of(garden, promise.bud).side is :closed
  expect limb_of(with_no_stray, promise.bud).side is :tip(_)
  (garden, promise)
}

test "the advice doesn't give up on a bud in the very year that it's due, with a notch or without" {
  var (garden, promise) = due_but_for_a_stray()
  tied = lay_out(garden.tree.trunk).filter(limb => limb.wood.tie is not none)
  if each(true, false) {
    expect next_job(garden)?.move == some(:notch(promise.bud))
    var promises = Promises { open: [promise] }
    follow_for_a_week(edit garden, :eager, edit promises, false)
    expect promises.kept_to_the_year == 1
  } else {
    expect advise_without_notches(garden) == some(:await_bud(promise))
    expect leave_to_wake(edit garden, promise) == promise.year
    expect not limb_of(garden, promise.bud).wood.is_notched
  }

  left = lay_out(garden.tree.trunk)
  expect tied.all(limb => find(left, limb.wood.id) is not none)
}

// A bud that woke last autumn keeps the restless one asleep in the spring of year 12.
test "the advice doesn't give up trained wood for a bud that a stray keeps asleep" {
  var garden = meddled(tended(:ladder, 4005, 438), [:cut_by_fork(5), :tie(151, 134), :neglect(68)])
  var promises = Promises {}
  while garden.date.year < 12 { follow_for_a_week(edit garden, :eager, edit promises, false) }

  tied = lay_out(garden.tree.trunk).filter(limb => limb.wood.tie is not none)
  while filled(garden) < 100 { follow_for_a_week(edit garden, :eager, edit promises, false) }
  left = lay_out(garden.tree.trunk)
  expect tied.all(limb => find(left, limb.wood.id) is not none)
}
