import ./helpers { sampler }

test "a ladder changes column where its cable crosses, and stops at the cast-on" {
  var swatch = Swatch(sampler())
  expect path_to(swatch, 0) == [10, 7, 5, 0]
  for id in [10, 7, 5] { expect run_toward(edit swatch, 0) == id }
  expect run_toward(edit swatch, 0) is none
  expect rungs_with(swatch, 10) == [5, 7, 10]
  expect rungs_with(swatch, 11).is_empty()
}

test "a ladder stops at the stitch that was freed" {
  var swatch = Swatch(sampler())
  expect run_toward(edit swatch, 6) == 11 and run_toward(edit swatch, 6) == 6
  expect run_toward(edit swatch, 6) is none
  expect run_toward(edit swatch, 9) == 9
  expect lowest_rungs(swatch) == [6, 9]
}
