import shading { vec2 }
import ./calendar
import ./joint { Joint, Outlet }
import ./limbs { lay_out }
import ./tree { Tree }
import ./wire { Wire }
import ./wood { Wood }

// A stump with one hardened branch, which joins a 2 m wire 40 cm from its start.
fn with_branch_past_a_gap(joints: Int) -> Survey {
  wire = Wire { id: 0, from: vec2(-0.4, 0.08), to: vec2(1.6, 0.08) }
  var branch: Outlet = :tip(0)
  for id in reverse 1..=joints {
    branch = :joint(Joint(Wood(id, 90).tied(wire, 90).after(:autumn), branch, :closed))
  }

  limbs = lay_out(Joint(Wood(0, 0).after(:autumn), :closed, branch))
  Survey { tree: Tree(0), fronts: [Front(wire, limbs)], limbs, shortest: 1, date: calendar.Date {} }
}

// The wire has 23 places to fill, and a branch covers three more of them than it has joints.
test "a branch that leaves a gap behind it is cut out, unless it alone fills half the wire" {
  expect remove_misplaced(with_branch_past_a_gap(8), [])?.move == some(:cut(1))
  expect remove_misplaced(with_branch_past_a_gap(9), []) is none
}
