import ./calendar { Date, weeks_per_year }
import ./gardens { filled, neglected, run_until, run_weeks, spur_count, tended, trained_wood }
import ./job { Reason }
import ./pattern { Pattern }
import ./preview

table years_to_fill(pattern: Pattern) -> Int {
  :ladder  => 9
  :fan     => 8
  :lattice => 15
}

test "a tree that's tended from planting fills its pattern, and then bears fruit" {
  pattern = each(Pattern.ladder, Pattern.fan, Pattern.lattice)
  garden = tended(pattern, u16(each(0..4)), years_to_fill(pattern) * weeks_per_year)
  expect filled(garden) == 100
  expect garden.last_crop.pears.size >= 25
}

test "a tree that's left alone fills only its trunk's wire, and barely fruits" {
  // The maiden covers 11 of the 210 spots that are counted.
  var garden = Garden(:ladder, 0)
  expect filled(garden) == 5
  run_weeks(edit garden, 8 * weeks_per_year)
  expect filled(garden) == 5
  expect garden.last_crop.pears.size < garden.tree.trunk.count() / 10
}

test "the first job on a ladder is a cut just above the lowest wire" {
  job = next_job(Garden(:ladder, 0)) else panic("there's no advice")
  expect job.move == :cut(8) and job.reason == :wake_buds
}

test "every maiden that can be planted goes as the example in README.md says" {
  set_time_limit(10m)
  for seed in 0..10_000 {
    var garden = Garden(:ladder, u16(seed))
    heading_back = next_job(garden)?.move else panic("there's no advice")
    expect preview.of(garden.tree, heading_back, garden.date).woken.size is 3 | 4
    garden.make(heading_back)
    expect garden.tree.trunk.count() * 8 == 88 - 24

    run_until(edit garden, 12)
    while garden.date.month() == "June" {
      var paused = copy garden
      for wire, reason in [Reason.extend_wire, :start_wire, :start_wire] {
        job = next_job(paused) else panic("there's no advice")
        expect job.reason == reason and job.move is :tie(_, chosen) and chosen.id == wire
        paused.make(job.move)
      }

      garden.pass_week()
    }
  }
}

test "a tree that has run wild for years can be brought back" {
  var garden = neglected(:ladder, u16(each(0..3)), 5 * weeks_per_year)
  tend(edit garden, 12 * weeks_per_year)
  expect filled(garden) == 100
}

// These once stalled, when a shoot that had been cut short was never tied, and was lost as a stray.
test "a shoot that's cut before it's tied still carries on its branch" {
  (pattern, seed) = each((Pattern.ladder, 17), (Pattern.fan, 5), (Pattern.lattice, 1))
  garden = tended(pattern, u16(seed), years_to_fill(pattern) * weeks_per_year)
  expect filled(garden) == 100
}

// The weeks that the first eight trees of each pattern may take.
table weeks_to_fill(pattern: Pattern) -> [Int; 8] {
  :ladder  => [297, 306, 307, 261, 257, 299, 256, 265]
  :fan     => [209, 215, 211, 213, 210, 213, 210, 213]
  :lattice => [394, 391, 361, 392, 360, 362, 360, 391]
}

test "a tree that's tended from planting loses no time" {
  (pattern, seed) = (each(Pattern.ladder, Pattern.fan, Pattern.lattice), each(0..8))
  expect filled(tended(pattern, u16(seed), weeks_to_fill(pattern)[seed])) == 100
}

test "twenty years of tending give just these trees and crops" {
  (pattern, joints, spurs, picked, pears, grams, sap) = each(
    (Pattern.ladder, 231, 173, 1737, 136, 24_977, 17_320),
    (Pattern.fan, 228, 119, 1069, 88, 19_304, 18_513),
    (Pattern.lattice, 349, 196, 1783, 156, 28_464, 21_849),
  )

  garden = tended(pattern, 7, 960)
  expect filled(garden) == 100 and garden.date == Date { year: 21 }
  expect garden.tree.trunk.count() == joints and spur_count(garden) == spurs
  expect garden.last_crop.pears.size == pears and garden.last_crop.grams() == grams
  expect garden.pears_picked == picked and garden.sap.total == sap
}

// This tier only just reaches the start of its wire, a year late, and needs no mending.
test "a tier that comes down to its wire slowly is left to do so" {
  expect filled(tended(:ladder, 754, 259)) == 100
}

test "once the maiden is headed back, a tended tree loses no trained wood" {
  var garden = Garden(each(Pattern.ladder, :fan, :lattice), u16(each(0..8)))
  garden.make(next_job(garden)?.move else panic("there's no advice"))
  while filled(garden) < 100 {
    was = trained_wood(garden)
    tend(edit garden, 1)
    expect trained_wood(garden).size >= was.size
  }
}

// What the head gardener would advise if no notch could be made, since he takes each sleeping bud
// to have one already. The tree itself has none, so his forecasts are the real ones.
pub fn advise_without_notches(garden: Garden) -> Advice? {
  var survey = Survey(garden)
  for edit limb in survey.limbs {
    if limb.side is :closed { limb.wood = limb.wood.notched() }
  }

  advise_on(survey)
}
