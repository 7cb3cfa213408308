import ./calendar { weeks_per_year }
import ./garden { run_weeks }
import ./pattern { Pattern, percent_filled }

fn filled(garden: Garden) -> Int { percent_filled(garden.wires, lay_out(garden.tree.trunk)) }

table years_to_fill(pattern: Pattern) -> Int {
  :ladder  => 9
  :fan     => 8
  :lattice => 15
}

test "each pattern can be filled by cuts and ties alone, and then bears fruit" {
  pattern = each(Pattern.ladder, Pattern.fan, Pattern.lattice)
  var garden = Garden(pattern, u16(each(0..4)))
  tend(edit garden, years_to_fill(pattern) * weeks_per_year)
  expect filled(garden) == 100
  expect garden.last_crop.pears >= 25
}

test "a tree that's left alone fills only its trunk's wire, and barely fruits" {
  // The maiden covers 11 of the 210 spots that are counted.
  var garden = Garden(:ladder, 0)
  expect filled(garden) == 5
  run_weeks(edit garden, 8 * weeks_per_year)
  expect filled(garden) == 5
  expect garden.last_crop.pears < garden.tree.trunk.count() / 10
}

test "the first job on a ladder is a cut just above the lowest wire" {
  job = next_job(Garden(:ladder, 0)) else panic("there's no advice")
  expect job.move == :cut(8) and job.reason == :wake_buds
}

test "a tree that has run wild for years can be brought back" {
  var garden = Garden(:ladder, u16(each(0..3)))
  run_weeks(edit garden, 5 * weeks_per_year)
  tend(edit garden, 12 * weeks_per_year)
  expect filled(garden) == 100
}

// These once stalled, when a shoot that had been cut short was never tied, and was lost as a stray.
test "a shoot that's cut before it's tied still carries on its branch" {
  (pattern, seed) = each((Pattern.ladder, 17), (Pattern.fan, 5), (Pattern.lattice, 1))
  var garden = Garden(pattern, u16(seed))
  tend(edit garden, years_to_fill(pattern) * weeks_per_year)
  expect filled(garden) == 100
}
