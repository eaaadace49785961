// How one list of packed specks differs from another. From one step to the next, nearly every dried
// speck keeps its place in the list, so this takes far less room than the list does.
import ./packing { Packed }

data Change { index: u32, place: u32, kind: u16 }

// It keeps the first `shared` specks, apart from its `changes`, and then adds the `rest`.
pub type Patch {
  shared: Size,
  changes: List<Change>,
  rest: Packed,
  pub readonly from: ProofOnly<Packed>,
  pub readonly to: ProofOnly<Packed>,
}
  claim @shared <= @from.places.size and @shared <= @to.places.size
  claim @rest.places == @to.places[@shared..] and @rest.kinds == @to.kinds[@shared..]
  claim are_right(@changes, @to, @shared) and mend(@changes, @from, @to, @shared)

spec fn are_right(changes: [Change], to: Packed, end: Int) -> Bool {
  every change in changes {
    change.index < end
      and change.place == to.places[change.index]
      and change.kind == to.kinds[change.index]
  }
}

// There's a change for each speck before `end` that differs.
spec fn mend(changes: [Change], from: Packed, to: Packed, end: Int) -> Bool {
  every index in 0..end {
    (from.places[index] == to.places[index] and from.kinds[index] == to.kinds[index])
      or any change in changes { change.index == index }
  }
}

pub fn Patch.between(from: Packed, to: Packed) -> Patch {
  claim result.from == from and result.to == to

  shared = min(min(from.places.size, to.places.size), Int(u32.max_value()))
  var changes = List<Change>()
  for index in 0..shared {
    // The changes so far mend every speck before this one.
    invariant are_right(changes, to, shared) and mend(changes, from, to, index)

    (place, kind) = (to.places[index], to.kinds[index])
    if place != from.places[index] or kind != from.kinds[index] {
      changes.push(Change { index: u32(index), place, kind })
    }
  }

  // The copy leaves out the room that the list had for growing.
  Patch {
    shared,
    changes: changes[..].list(),
    rest: Packed { places: to.places[shared..], kinds: to.kinds[shared..] },
    from: proof_only(from),
    to: proof_only(to),
  }
}

pub fn Patch.apply_to(self, from: Packed) -> Packed {
  proved require from == @from
  claim result == @to

  var places = from.places[..@shared] + @rest.places, kinds = from.kinds[..@shared] + @rest.kinds
  for done, change in @changes {
    invariant every index in 0..places.size {
      (places[index] == @to.places[index] and kinds[index] == @to.kinds[index])
        or any later in @changes[done..] { later.index == index }
    }

    places[change.index] = change.place
    kinds[change.index] = change.kind
  }

  Packed { places, kinds }
}
