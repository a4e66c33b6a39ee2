import ./handling { Handling }

// How many frames pass between one press and the next.
type Gap = Int where 1 <= it <= 40

// How far a command has got with its job.
fn progress(command: Command, scene: Scene) -> F64 {
  match command {
    :stretch => scene.cloth.offset(scene.swatch.attached - 1).x
    :drop => F64(scene.swatch.yarn.in_ladders)
    else => F64(scene.swatch.yarn.in_heap)
  }
}

// A key that's held down asks over and over, for the commands that repeat.
test "asking again, however soon, never sets a job back" (gap: Gap) {
  for command in Command.all.filter(it => it.repeats) {
    var once = Scene(6), often = Scene(6)
    command.run(edit once, 0)
    for frame in 0..66 {
      if frame % gap == 0 { command.run(edit often, 0) }
      once.advance(1.0 / 60.0, Handling {})
      often.advance(1.0 / 60.0, Handling {})
      expect progress(command, often) >= progress(command, once)
    }

    expect progress(command, once) > progress(command, Scene(6))
  }
}
