test "haste begins just above 18 mm/s, whichever way a ring goes" {
  way = F32(each(1, -1))
  expect haste(9 * way) == 0 and haste(9.1 * way) > 0
}

test "a pool starts to fill up at six times a raw slab's specks, and takes no more at nine" {
  (kind, speed) = (each(Kind.copper, Kind.gallium), F32(each(2, 6, 9)))
  trapped = [F32(0), 6, 6.2, 8.8, 9, 40].map(
    crowd => percent_trapped(kind, speed, crowd, is_surging: false)
  )
  expect trapped[0] == trapped[1] and trapped[1] < trapped[2] < trapped[3] < 100
  expect trapped[4] == 100 and trapped[5] == 100
}
