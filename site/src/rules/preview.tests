import shading { vec2 }
import ./garden { Garden }
import ./gardens { neglected, run_weeks }
import ./limbs { lay_out }
import ./wire { Wire }

test "a preview of a cut lists the buds that would wake, from the top down" {
  expect of(Tree(0), :cut(6), Date {}).woken == [5, 4, 3]
  expect of(Tree(0), :cut(2), Date {}).woken == [1, 0]
  expect of(Tree(0), :cut(99), Date {}).woken.is_empty()
}

test "tying a leader level weakens its signal, and the preview shows the bud that wakes" {
  garden = neglected(:ladder, 0, 8)
  preview =
    of(garden.tree, :tie(11, Wire { id: 0, from: vec2(0, 0.9), to: vec2(2, 0.9) }), garden.date)
  expect preview.woken.size == 1
  laid = lay_out(preview.tree.trunk)
  expect laid.filter(limb => limb.side is :tip(_)).map(limb => limb.wood.id) == preview.woken
}

test "cutting off the only shoot at a cut end wakes the bud at its scar" {
  var garden = Garden(:ladder, 0)
  garden.make(:cut(1))
  run_weeks(edit garden, 8)
  expect of(garden.tree, :cut(11), garden.date).woken == [0]
}
