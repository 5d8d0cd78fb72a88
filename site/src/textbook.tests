// The far half is given the same count throughout, which the fit should ignore.
fn starting_with(counts: [u16], rest: u16 = 300) -> Slices { counts + [rest; 6] }

test "the copper that a calm pass left gives a k of 0.06" {
  expect concentration(19, :copper).to_fixed(3) == "0.114"
  expect best_fit(starting_with([19, 22, 24, 34, 47, 43], rest: each(0, 300)), :copper, 24) == 0.06
  expect curve(0.06, 24, 110.0).to_fixed(3) == "0.286"
}

test "the same gallium gives a larger k with a wider band" {
  counts = starting_with([42, 42, 66, 55, 70, 78])
  expect best_fit(counts, :gallium, 24) == 0.17 and best_fit(counts, :gallium, 40) == 0.23
}

test "k goes no lower than 0.01, and no higher than 1.00" {
  expect best_fit(starting_with([0; 6]), :copper, 24) == 0.01
  expect best_fit(starting_with([200; 6]), :copper, 24) == 1.00
}

// The formula is written out afresh.
test "counts that lie on a curve give back its k" {
  (hundredths, band) = (each(1..=40), each(16, 24, 40))
  k = F64(hundredths) / 100.0
  counts = [10.0, 30.0, 50.0, 70.0, 90.0, 110.0].map(x => {
    specks = (1.0 - (1.0 - k) * (-k * x / F64(band)).exp()) * 2000.0 / 12.0
    u16(specks.round().to_int() else panic("it's finite"))
  })

  expect best_fit(starting_with(counts), :copper, band).units == hundredths
}
