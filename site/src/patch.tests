import ./speck { Speck }

test "a patch turns one list into another, and holds only what differs" (
  specks: List<Speck>,
  lifts: List<Size>,
  settled: List<Speck>,
) {
  var later = copy specks
  for lift in lifts {
    if later.size > 0 { _ = later.swap_remove(lift % later.size) }
  }

  later.extend(settled)
  (one, other) = (Packed.of(specks), Packed.of(later))
  (from, to) = each((one, other), (other, one))
  patch = Patch.between(from, to)
  expect patch.apply_to(from) == to
  expect patch.changes.size + patch.rest.places.size <= 2 * lifts.size + settled.size
}
