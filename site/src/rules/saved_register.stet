// The register as it's saved. A draft may break the rules, so that a review can say how, but this
// can't, whether it comes from an edit, a backup, Undo or the browser's storage.
import ./calendar { Day }
import ./item { Item }
import ./objections { are_apart, clash }
import ./register { Refusal, Register }

pub type SavedRegister { pub readonly register: Register }
  claim every item in @register.items { are_apart(item.showings) }

// Takes a whole register as it is, even if an object is over its allowance.
pub fn SavedRegister.of(take register: Register) -> SavedRegister? {
  claim (result is not none) == every item in register.items { are_apart(item.showings) }
  claim if result is some(saved) { identical(saved.register, register) }

  if register.items.all(item => clash(item.showings) is none) {
    SavedRegister { register }
  } else {
    none
  }
}

// It's stored as a plain register.
pub SavedRegister is StandIn {
  fn stand_in(self) -> Register { copy @register }

  fn from_stand_in(take register: Register) -> SavedRegister? { SavedRegister.of(register) }
}

pub fn SavedRegister.accept(edit self, take proposed: Register, today: Day) {
  claim succeeds == (old @register).permits(proposed, today)
  claim if succeeds { identical(@register, proposed) } else { identical(self, old self) }

  if not @register.permits(proposed, today) {
    fail Refusal {
      reason: "That would overexpose an object, put it in two places at once, or leave it no time to travel.",
    }
  }

  @register = proposed
}

// The harm that must never happen: two exhibitions both expect an object on the same day.
pub proof fn never_in_two_places(saved: SavedRegister, item: Item, day: Day) {
  require saved.register.items.has(item)
  claim every i, one in item.showings {
    every j, other in item.showings {
      i == j or not (one.period.has(day) and other.period.has(day))
    }
  }
}
