// What a move would do. It's found by making the move on a copy of the tree, so it can't disagree
// with the real thing.
import ./calendar { Date }
import ./joint { Joint }
import ./laws
import ./tree { Move, Tree }
import ./wood { Id }

// `woken` has the joints whose buds would wake, and `budded` any that would be left a fruit bud.
pub data Preview { tree: Tree, woken: List<Id>, budded: List<Id> }

pub fn of(tree: Tree, move: Move, date: Date) -> Preview {
  claim every id: Id {
    result.woken.has(id) == laws.is_roused(tree.trunk, result.tree.trunk, id)
  }

  claim every id: Id {
    result.budded.has(id) == laws.is_budded(tree.trunk, result.tree.trunk, id)
  }

  var after = copy tree
  after.make(move, date)
  Preview {
    woken: woken_between(tree.trunk, after.trunk),
    budded: budded_between(tree.trunk, after.trunk),
    tree: after,
  }
}

fn woken_between(was: Joint, now: Joint) -> List<Id> {
  proved require laws.buds_wake_by_signal(was, now)
  claim every id: Id { result.has(id) == laws.is_roused(was, now, id) }

  var woken = List<Id>()
  if was.ahead is :joint(a) and now.ahead is :joint(b) { woken.append(woken_between(a, b)) }
  match (was.side, now.side) {
    (:joint(a), :joint(b)) => woken.append(woken_between(a, b))
    (:closed, :tip(_) | :joint(_)) | (:joint(_), :tip(_)) => woken.push(now.wood.id)
    else => {}
  }

  woken
}

fn budded_between(was: Joint, now: Joint) -> List<Id> {
  claim every id: Id { result.has(id) == laws.is_budded(was, now, id) }

  var budded = List<Id>()
  if now.wood.has_fruit_bud and not was.wood.has_fruit_bud { budded.push(now.wood.id) }
  if was.ahead is :joint(a) and now.ahead is :joint(b) { budded.append(budded_between(a, b)) }
  if was.side is :joint(a) and now.side is :joint(b) { budded.append(budded_between(a, b)) }
  budded
}
