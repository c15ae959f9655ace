// Tells what a gesture would change. It compares the shelves before and after, and doesn't take the
// planners' word for what they did, so nothing can go unreported.

import ./layout { Placed }

pub type Change =
  | added(Placed)
  | removed(Placed)
  | moved(from: Placed, to: Placed)  // To another shelf, into another form, or both.

Change is Shown {
  fn text(self) -> Text {
    match self {
      :added(to) => "Add {to.pill} to {to.shelf}"
      :removed(from) => "Remove {from.pill} from {from.shelf}"
      :moved(from, to) if from.shelf == to.shelf =>
        "Change {from.pill} on {from.shelf} to {to.pill}"
      :moved(from, to) if from.pill == to.pill => "Move {from.pill} from {from.shelf} to {to.shelf}"
      :moved(from, to) => "Move {from.pill} from {from.shelf} to {to.shelf}, as {to.pill}"
    }
  }
}

// The place that a pill leaves, if any.
pub fn Change.origin(self) -> Placed? {
  match self {
    :added(_) => none
    :removed(from) | :moved(from, _) => from
  }
}

// The place that a pill takes, if any.
pub fn Change.destination(self) -> Placed? {
  match self {
    :removed(_) => none
    :added(to) | :moved(_, to) => to
  }
}

// A pill that's set aside, and that an edit would keep from ever coming back.
pub data Forgotten { placed: Placed }

Forgotten is Shown {
  fn text(self) -> Text { "Forget {@placed.pill}, set aside from {@placed.shelf}" }
}

// Whether the changes name every pill that leaves a shelf or arrives on one, and no others.
pub spec fn accounts_for(changes: [Change], before: [Placed], after: [Placed]) -> Bool {
  (every placed in before {
    after.has(placed) or any change in changes { change.origin() == placed }
  })
    and (every placed in after {
      before.has(placed) or any change in changes { change.destination() == placed }
    })
    and every change in changes { is_real(change, before, after) }
}

spec fn is_real(change: Change, before: [Placed], after: [Placed]) -> Bool {
  (if change.origin() is some(from) { before.has(from) and not after.has(from) })
    and if change.destination() is some(to) { after.has(to) and not before.has(to) }
}

pub fn changes_between(before: [Placed], after: [Placed]) -> List<Change> {
  claim accounts_for(result, before, after)

  var leaving = before.filter(placed => not after.has(placed))
  arriving = after.filter(placed => not before.has(placed))
  var changes = List<Change>()
  for done, to in arriving {
    invariant every from in leaving { before.has(from) and not after.has(from) }
    invariant every change in changes { is_real(change, before, after) }
    invariant every placed in arriving[..done] {
      any change in changes { change.destination() == placed }
    }

    invariant every placed in before {
      after.has(placed)
        or leaving.has(placed)
        or any change in changes { change.origin() == placed }
    }

    if find_origin(leaving, arriving, to) is some(at) {
      changes.push(:moved(leaving.remove(at), to))
    } else {
      changes.push(:added(to))
    }
  }

  changes + leaving.map(from => :removed(from))
}

// Where an arriving pill came from. It's only taken to be a conversion of one that doesn't arrive
// anywhere as itself.
fn find_origin(leaving: [Placed], arriving: [Placed], to: Placed) -> Int? {
  claim if result is some(at) { 0 <= at < leaving.size }

  leaving.find_where(from => from.pill == to.pill) else leaving.find_where(from => {
    from.pill.field == to.pill.field and not arriving.any(other => other.pill == from.pill)
  })
}
