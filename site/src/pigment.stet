// The six pigments, from the finest to the coarsest. Here and everywhere, lengths are in microns.

// A pigment's specks run from `smallest` to `largest`. `supply` is how many of them there are in
// the whole world, and `dose` is how many go into a drop of middling size.
pub table Pigment | label: Str  | smallest: Int | largest: Int | supply: Int | dose: Int {
  azure           | "Azure"     | 8             | 14           | 200_000     | 9000
  rose            | "Rose"      | 17            | 24           | 180_000     | 8000
  gold            | "Gold"      | 28            | 36           | 140_000     | 6000
  viridian        | "Viridian"  | 42            | 52           | 60_000      | 2600
  vermilion       | "Vermilion" | 56            | 68           | 45_000      | 2000
  indigo          | "Indigo"    | 74            | 100          | 25_000      | 1000
}
