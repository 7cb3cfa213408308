import ./calendar { weeks_per_year }
import ./garden { Garden }
import ./gardener { advise, next_job, tend }
import ./gardens { filled, finished, limb_of, shoot_near }
import ./limbs { Limb, lay_out }
import ./pattern { Pattern }

table least_kilograms(pattern: Pattern) -> Int {
  :ladder  => 18
  :fan     => 15
  :lattice => 20
}

test "twenty tended trees crop heavily in years 16 to 20" {
  set_time_limit(20m)
  pattern = each(Pattern.ladder, :fan, :lattice)
  var grams = 0
  for seed in 0..20 {
    var garden = Garden(pattern, u16(seed))
    for year in 1..=20 {
      tend(edit garden, weeks_per_year)
      if year >= 16 { grams += garden.last_crop.grams() }
    }
  }

  expect grams >= least_kilograms(pattern) * 1000 * 20 * 5
}

fn is_bare_and_leaning(limb: Limb) -> Bool {
  wood = limb.wood
  wood.is_hard
    and wood.tie is not none
    and wood.heading.abs() >= 40
    and wood.spur is :bare
    and not wood.has_fruit_bud
}

// The bare, leaning joints whose buds have woken or grown.
fn sprouting(garden: Garden) -> List<Int> {
  limbs = lay_out(garden.tree.trunk)
  woken = limbs.filter(limb => limb.side is :tip(_))
  grown = limbs
    .filter(limb => limb.is_fork and limb.wood.tie is none and not limb.wood.is_hard)
    .filter_map(limb => limb.parent.map(below => limbs[below]))
  (woken + grown).filter(is_bare_and_leaning).map(limb => limb.wood.id)
}

test "a finished tree has a few buds notched each year, and they and any others become spurs" (
  pattern: Pattern,
  seed: u16,
) {
  set_time_limit(20m)
  var garden = finished(pattern, seed)
  for _ in 0..2 {
    var notched = List<Int>()
    while garden.date.month() != "July" {
      was_sprouting = sprouting(garden)
      loop {
        job = next_job(garden) else break
        if job.move is :notch(id) {
          expect is_bare_and_leaning(limb_of(garden, id))
          notched.push(id)
        }

        garden.make(job.move)
      }

      // None is cut early, and the advice says that it's waiting for them.
      expect was_sprouting.all(id => limb_of(garden, id).side is not :closed)
      expect (advise(garden) is some(:await_pruning)) == not sprouting(garden).is_empty()
      garden.pass_week()
    }

    expect 2 <= notched.size <= 5
    tend(edit garden, weeks_per_year - calendar.july)
    expect notched.all(id => limb_of(garden, id).wood.spur is :flower) and filled(garden) == 100
  }
}

test "a shoot that the advice didn't ask for is also left until July, and then pruned" {
  var garden = finished(:ladder, 4)
  bud = lay_out(garden.tree.trunk).first_where(is_bare_and_leaning) else panic("nothing is bare")
  garden.make(:notch(bud.wood.id))
  tend(edit garden, calendar.july)
  expect shoot_near(garden, bud.to).size > 4
  tend(edit garden, 4)
  expect limb_of(garden, bud.wood.id).wood.has_fruit_bud
}

test "no spurs are built while a wire is still to fill" {
  var garden = Garden(each(Pattern.ladder, :fan, :lattice), 0)
  while filled(garden) < 100 {
    expect advise(garden) is not some(:await_pruning)
    expect next_job(garden)?.reason is not some(:notch_for_spur | :prune_for_spur)
    tend(edit garden, 1)
  }
}
