import ./design { Design, Seed }

test "the whole heap is one unbroken strand, and stays in the room that it's given" (seed: Seed) {
  fabric = Design(seed).chart().knit()
  heap = Heap(fabric, seed)
  expect heap.piece(piece_count(fabric.size()) - 1).last() == heap.points.last()
  for at in 1..heap.points.size {
    expect heap.points[at].distance_to(heap.points[at - 1]) < 0.9
    expect heap.points[at].length() < heap_radius + 1.4
  }
}
