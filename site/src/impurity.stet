// The kinds of impurity. They take the sides that they do in germanium, though the numbers are
// chosen to be seen and aren't measured ones.

// `supply` is how many specks of that kind every slab holds. When a cell freezes calmly, `sticks`
// is the percentage of those in it that stay, and `drawn` the percentage of those in the melt just
// ahead that join them.
pub table Kind | title: Str | supply: Size | sticks: Int | drawn: Int {
  copper       | "Copper"   | 2000         | 10          | 0
  gallium      | "Gallium"  | 1600         | 26          | 0
  boron        | "Boron"    | 300          | 100         | 70
}
