// The six pigments, from the finest to the coarsest. Here and everywhere, lengths are in microns.

// The pattern that specks of a pigment's weight tend to leave.
pub type Habit = rings | spokes | spots

// A pigment's specks run from `smallest` to `largest`. `supply` is how many of them there are in
// the whole world, and `dose` is how many go into a drop of middling size.
pub table Pigment | label: Str | smallest: Int | largest: Int | habit: Habit | supply: Int
    | dose: Int {
  azure     | "Azure"     | 8  | 13  | :rings  | 200_000 | 9000
  rose      | "Rose"      | 18 | 23  | :rings  | 180_000 | 8000
  gold      | "Gold"      | 30 | 36  | :rings  | 140_000 | 6400
  viridian  | "Viridian"  | 44 | 52  | :spokes | 60_000  | 2800
  vermilion | "Vermilion" | 56 | 66  | :spokes | 50_000  | 2400
  indigo    | "Indigo"    | 72 | 100 | :spots  | 25_000  | 1200
}
