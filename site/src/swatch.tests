import ./helpers { sampler }

test "a wale follows its loops across a cable" {
  expect sampler().wale(5) == [0, 5, 7, 10]
  expect sampler().wale(11) == [1, 4, 6, 11]
}

test "a stitch is held until the loop through it has gone" {
  var swatch = Swatch(sampler())
  expect not swatch.drop(6)
  expect swatch.drop(11) and swatch.drop(6)

  // Stitch 5 lies under the gap, but the cable took its loop the other way.
  expect not swatch.drop(5)
  expect swatch.drop(4)
  expect not swatch.drop(1)
  expect swatch.yarn == Yarn { knitted: 135, in_ladders: 21 + 16 + 14, in_heap: 200 }
}

test "the hook takes a ladder's rungs from the bottom up" {
  var swatch = Swatch(sampler())
  expect swatch.drop(11) and swatch.drop(6)
  expect not swatch.hook(11)
  expect swatch.hook(6) and swatch.hook(11)
  expect swatch == Swatch { ..Swatch(sampler()), undone: 2 }
}

test "pulling takes stitches and rungs alike, in the order of the yarn" {
  var swatch = Swatch(sampler())
  expect swatch.drop(10) and swatch.drop(7)
  expect swatch.pull() == 11 and swatch.pull() == 10
  expect swatch.yarn == Yarn { knitted: 128, in_ladders: 17, in_heap: 241 }

  for id in reverse 0..10 { expect swatch.pull() == id }
  expect swatch.pull() is none
  expect swatch.yarn == Yarn { knitted: 0, in_ladders: 0, in_heap: 386 }
}

test "knitting back over a ladder leaves a rung" {
  var swatch = Swatch(sampler())
  expect swatch.drop(10) and swatch.drop(7)
  expect swatch.pull() == 11 and swatch.pull() == 10
  expect swatch.knit_back() == 10 and swatch.knit_back() == 11
  expect swatch.states[10] == :dropped and swatch.states[11] == :knitted
  expect swatch.knit_back() is none
}

test "a crossing can be crossed again only once none of its stitches is knitted" {
  var swatch = Swatch(sampler())
  for id in [11, 10, 6, 7] { expect not swatch.recross(0) and swatch.drop(id) }
  expect swatch.recross(0) and swatch.wrong.has(0)
  expect swatch.recross(0) and not swatch.wrong.has(0)
  expect swatch.recross(0) and swatch.hook(7)
  expect not swatch.recross(0) and swatch.wrong.has(0)
}

test "one rung is enough to cross again, if the rest are pulled out" {
  var swatch = Swatch(sampler())
  expect swatch.drop(11) and swatch.drop(6)
  for id in reverse 7..12 { expect swatch.pull() == id }
  expect swatch.recross(0) and swatch.wrong.has(0)
  expect swatch.pull() == 6
  expect not swatch.recross(0) and not swatch.wrong.has(0)
}

test "a crossing forgets its twist only once its last stitch is pulled out" {
  var swatch = Swatch(sampler(), mistakes: [0])
  pulled = each(0..=12)
  for _ in 0..pulled { _ = swatch.pull() }
  for _ in 0..pulled { _ = swatch.knit_back() }
  expect swatch.wrong.has(0) == (pulled < 6)
}

test "a stitch counts each time that it stops being knitted, and mending takes nothing off" {
  var swatch = Swatch(sampler())
  expect swatch.drop(10) and not swatch.drop(10) and swatch.undone == 1
  expect swatch.pull() == 11 and swatch.undone == 2
  expect swatch.pull() == 10 and swatch.undone == 2
  expect swatch.drop(7) and swatch.knit_back() == 10 and swatch.undone == 3
  expect swatch.hook(7) and swatch.hook(10) and swatch.drop(10) and swatch.undone == 4
}
