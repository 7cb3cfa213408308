// The joints from the ground up, going straight ahead each time.
fn stem(joint: Joint) -> List<Joint> {
  var joints: List<Joint> = [joint]
  if joint.ahead is :joint(next) { joints.append(stem(next)) }
  joints
}

fn awake(tree: Tree) -> List<Id> {
  stem(tree.trunk).filter(joint => joint.side is :tip(_)).map(joint => joint.wood.id)
}

test "a maiden's tip keeps all its buds asleep, with a signal that fades on the way down" {
  tree = Tree(0)
  expect awake(tree).is_empty()
  expect stem(tree.trunk).map(joint => joint.signal)
    == [505, 532, 560, 590, 622, 655, 690, 727, 766, 807, 850]
}

test "a cut wakes the three buds below it, and they keep the rest asleep" (first: u16) {
  var tree = Tree(first)
  tree.cut(Int(first) + 6, Date {})
  expect awake(tree) == [Int(first) + 3, Int(first) + 4, Int(first) + 5]
  expect stem(tree.trunk).map(joint => joint.signal) == [364, 384, 405, 277, 142, 0]
}

test "the joint in the ground can't be cut, and wakes if it's all that's left" {
  var tree = Tree(0)
  tree.cut(0, Date {})
  expect tree == Tree(0)
  tree.cut(1, Date {})
  expect awake(tree) == [0]
}
