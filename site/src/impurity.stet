// The kinds of impurity. They behave as they do in germanium, though the numbers are chosen to be
// seen and aren't measured ones.

// `supply` is how many specks of that kind every slab holds.
pub table Kind | title: Str | supply: Size {
  copper       | "Copper"   | 2000
  gallium      | "Gallium"  | 1600
  boron        | "Boron"    | 300
}
