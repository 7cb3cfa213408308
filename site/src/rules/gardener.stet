// The head gardener, who looks at a tree and says what should be done to it next. That's given as
// advice, or carried out, by the same moves that anyone can make. This file only says which kind of
// job comes first, and each kind has a file of its own.
import ./clearing
import ./garden { Garden }
import ./job { Advice, Job }
import ./limbs { carries, side_shoot }
import ./repair
import ./routine
import ./spurs
import ./survey { Sacrifice, Survey }

pub fn advise(garden: Garden) -> Advice? { advise_on(Survey(garden)) }

fn advise_on(survey: Survey) -> Advice? {
  // The wires come first, in their order.
  var awaited = List<Int>(), sacrifices = List<Sacrifice>()
  for front in survey.fronts {
    match routine.need(survey, front) else repair.need(survey, front) {
      :job(job) => return :job(job)
      :wait(places) => awaited.extend(places)
      :sacrifice(sacrifice) => sacrifices.push(sacrifice)
    }
  }

  // Once they're filled, it's the spurs.
  hopefuls = spurs.hopefuls(survey)
  shoots = hopefuls.filter_map(k => side_shoot(survey.limbs, k))
  if (spurs.prune(survey, shoots) else spurs.notch(survey)) is some(job) { return :job(job) }
  awaited.extend(survey.places().filter(k => shoots.any(first => carries(survey.limbs, first, k))))

  // Sound wood is given up last of all, since clearing away the rest may wake the bud that's
  // needed.
  if clearing.next_job(survey, awaited) is some(job) { return :job(job) }
  if hopefuls.is_empty() { repair.choose(survey, sacrifices, awaited) } else { :await_pruning }
}

pub fn next_job(garden: Garden) -> Job? {
  if advise(garden) is some(:job(job)) { job } else { none }
}

// Lets the weeks go by, with up to two jobs done in each.
pub fn tend(edit garden: Garden, weeks: Int) {
  for _ in 0..weeks {
    for _ in 0..2 {
      if next_job(garden) is some(job) { garden.make(job.move) }
    }

    garden.pass_week()
  }
}
