// How much load is allowed at each moment.

part of atonce

pub type Capacity { profile: Profile }

pub spec fn Capacity.at(self, moment: Int) -> Int { @profile.at(moment) }

// The capacity is this level from a moment until the next change.
pub data CapacityChange { from: Int, level: Int }

// Why a changing capacity was refused. The first two give the moment of the change.
pub type CapacityError = negative_at(Int) | conflict_at(Int) | negative_initial

CapacityError is Shown {
  fn text(self) -> Text {
    match self {
      :negative_at(moment) => "the capacity from {moment} is negative"
      :conflict_at(moment) => "there are two different capacities from {moment}"
      :negative_initial => "the initial capacity is negative"
    }
  }
}

// Makes a capacity that never changes.
pub fn Capacity.fixed(level: Amount) -> Capacity {
  claim every moment in earliest..latest { result.at(moment) == level }

  Capacity { profile: Profile.flat(level) }
}

// Makes a capacity that's at its initial level until the first change. The changes may be in any
// order, so two that disagree about a moment are refused: picking one could allow an overload.
pub fn Capacity.changing(initial: Int, changes: [CapacityChange]) -> Capacity fails CapacityError {
  claim if succeeds {
    every moment in earliest..latest { is_in_force(initial, changes, moment, result.at(moment)) }
  }

  // A negative level is always refused, and so are two changes that disagree about a moment.
  claim if succeeds {
    initial >= 0 and every a in changes {
      a.level >= 0 and every b in changes { a.from != b.from or a.level == b.level }
    }
  }

  // A capacity is only refused for the reason that's given.
  claim if fails :negative_initial { initial < 0 }
  claim if fails :negative_at(moment) {
    any change in changes { change.from == moment and change.level < 0 }
  }

  claim if fails :conflict_at(moment) {
    any a in changes {
      any b in changes { a.from == moment and b.from == moment and a.level != b.level }
    }
  }

  if initial < 0 { fail :negative_initial }
  var in_order = copy changes
  in_order.sort_by_int(change => change.from)
  var builder = Builder.new(), level: Amount = initial
  for done, change in in_order {
    invariant builder.reached == if done == 0 { earliest } else { in_order[done - 1].from }
    invariant level == if done == 0 { initial } else { in_order[done - 1].level }
    invariant every moment in earliest..builder.reached {
      is_in_force(initial, changes, moment, builder.at(moment))
    }

    invariant every j in 0..done {
      in_order[j].level >= 0 and every i in 0..j {
        in_order[i].from != in_order[j].from or in_order[i].level == in_order[j].level
      }
    }

    if change.level < 0 { fail :negative_at(change.from) }
    if done > 0 and change.from == builder.reached and change.level != level {
      fail :conflict_at(change.from)
    }

    builder.hold(level, change.from)
    level = change.level
  }

  Capacity { profile: builder.finish(level) }
}

// Whether a level is that of the latest change so far, or the initial one if there's been none.
pub spec fn is_in_force(initial: Int, changes: [CapacityChange], moment: Int, level: Int) -> Bool {
  (level == initial and every change in changes { moment < change.from }) or any change in changes {
    change.level == level
      and change.from <= moment
      and every other in changes { not change.from < other.from <= moment }
  }
}

// Makes a capacity that's the load of other items, such as the shifts of those who take the calls.
pub fn Capacity.from_load(supply: Load) -> Capacity {
  claim every moment in earliest..latest { result.at(moment) == load_at(supply.items, moment) }

  Capacity { profile: supply.profile }
}
