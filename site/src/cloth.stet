// The swatch as a mesh of springs. It moves stitches about, and never undoes one.
import ./change { Change }
import ./fabric { Fabric }
import ./shape { Shape }
import ./swatch { Swatch }
import ./ticks { tick_seconds }
import ./vector { Vector, eased }

const knit_stiffness = 1500.0
const purl_stiffness = 600.0
const bias_stiffness = 500.0
const shear_stiffness = 350.0
const grip_stiffness = 2500.0

// Wool gives easily until its loops are pulled tight, and it doesn't like to be squashed.
const easy_stretch = 0.55
const easy_squash = 0.08
const tight_stiffness = 5000.0

// The wool clings to the table, which is what a single hand pulls against.
const cling = 16.0
const damping = 6.0
const spring_damping = 6.0

const grip_radius = 4.0

// How much wider a rung is than the stitch that it was, and how quickly it gets there.
const rung_slack = 0.9
const opening_speed = 7.0

// `axis` is the way from `from` to `to` on the chart. A spring that `needs_loops` lets go when
// either stitch is dropped. The others are the yarn along a row, which a ladder leaves in place.
data Spring { from: Size, to: Size, axis: Vector, stiffness: F64, needs_loops: Bool }

// `offset` is how far a stitch is from where it rests, and `looseness` goes from 0 to 1 as it falls
// open into a rung.
data Node { offset: Vector = Vector {}, speed: Vector = Vector {}, looseness: F64 = 0.0 }

// A hand that holds the stitches round `id`, and has moved them by `offset`.
pub data Grip { id: Size, offset: Vector }

// What draws one stitch along with a grip.
data GripSpring { id: Size, stiffness: F64 }

pub type Cloth {
  rests: List<Vector>,
  nodes: List<Node>,
  springs: List<Spring>,
  // For each stitch that has been gripped, to save a search.
  grip_springs: Map<Size, List<GripSpring>> = Map(),
}

pub fn Cloth.new(fabric: Fabric, shape: Shape) -> Cloth {
  var springs = List<Spring>()
  for id in 0..fabric.size() { add_springs(edit springs, fabric, id) }
  rests = shape.spots.map(spot => spot.place)
  Cloth { rests, nodes: List.filled(fabric.size(), Node {}), springs }
}

fn add_springs(edit springs: List<Spring>, fabric: Fabric, id: Size) {
  stitch = fabric.stitches[id]
  if fabric.next_in_row(id) is some(next) {
    axis = Vector { x: F64(fabric.stitches[next].column - stitch.column) }
    stiffness = if stitch.face == :knit { knit_stiffness } else { purl_stiffness }
    springs.push(Spring { from: id, to: next, axis, stiffness, needs_loops: false })
  }

  below = stitch.below else return
  down = Vector { y: 1.0 }
  springs.push(Spring {
    from: id,
    to: below,
    axis: down,
    stiffness: knit_stiffness,
    needs_loops: true,
  })

  // These run on the bias, and make the swatch narrow one way as it's stretched the other.
  for beside in [fabric.previous_in_row(below), fabric.next_in_row(below)] {
    to = beside else continue
    sideways = F64(fabric.stitches[to].column - fabric.stitches[below].column)
    axis = Vector { x: sideways, y: 1.0 }.with_length(1.0)
    springs.push(Spring { from: id, to, axis, stiffness: bias_stiffness, needs_loops: true })
  }
}

pub fn Cloth.place(self, id: Size) -> Vector { @rests[id] + @nodes[id].offset }
pub fn Cloth.offset(self, id: Size) -> Vector { @nodes[id].offset }
pub fn Cloth.looseness(self, id: Size) -> F64 { @nodes[id].looseness }

// How much wider than at rest the stitches in a row are, on average, within `reach` of this one.
pub fn Cloth.widening(self, fabric: Fabric, id: Size, reach: Size = 1) -> F64 {
  var before = id, after = id
  for _ in 0..reach {
    before = fabric.previous_in_row(before) else before
    after = fabric.next_in_row(after) else after
  }

  columns = fabric.stitches[after].column - fabric.stitches[before].column
  if columns == 0 { 0.0 } else { (@offset(after).x - @offset(before).x) / F64(columns) }
}

pub fn Cloth.is_moving(self) -> Bool {
  @nodes.any(node => node.speed.length() > 0.03 or 0.0 < node.looseness < 1.0)
}

pub fn Cloth.tick(edit self, swatch: Swatch, changes: [Change], grips: [Grip]) {
  for change in changes { @jolt(swatch.fabric, change) }

  // The more ladders there are, the less each one gapes, or the swatch would spread off the table.
  laddered_share =
    F64(swatch.yarn.in_ladders) / F64(swatch.yarn.in_ladders + swatch.yarn.knitted + 1)
  gape = rung_slack / (1.0 + 5.0 * laddered_share)
  for spring in @springs {
    if not is_joined(spring, swatch) { continue }
    push = spring.force(@nodes[spring.from], @nodes[spring.to], gape) * tick_seconds
    @nodes[spring.from].speed += push
    @nodes[spring.to].speed -= push
  }

  for grip in grips { @pull(grip) }
  for id, edit node in @nodes {
    node.speed -= (node.offset * cling + node.speed * damping) * tick_seconds
    node.offset += node.speed * tick_seconds
    change = if swatch.states[id] == :dropped { opening_speed } else { -opening_speed }
    node.looseness = (node.looseness + change * tick_seconds).clamp(0.0, 1.0)
  }
}

// The loop below a stitch jumps as that stitch leaves it or joins it.
fn Cloth.jolt(edit self, fabric: Fabric, change: Change) {
  below = fabric.stitches[change.id].below else change.id

  // A stitch first moves as far as that loop has, so that joining them doesn't jerk the cloth.
  if change.kind is :hooked | :knitted_back { @nodes[change.id].offset = @offset(below) }
  @nodes[below].speed += Vector { y: -14.0 }
}

fn is_joined(spring: Spring, swatch: Swatch) -> Bool {
  if spring.needs_loops {
    return swatch.is_knitted(spring.from) and swatch.is_knitted(spring.to)
  }

  spring.to < swatch.attached
}

fn Cloth.pull(edit self, grip: Grip) {
  if not @grip_springs.has(grip.id) { @grip_springs[grip.id] = @grip_springs_around(grip.id) }
  for spring in @grip_springs[grip.id] {
    edit node = @nodes[spring.id]
    node.speed += ((grip.offset - node.offset) * spring.stiffness - node.speed * 8.0) * tick_seconds
  }
}

fn Cloth.grip_springs_around(self, gripped: Size) -> List<GripSpring> {
  var springs = List<GripSpring>()
  for id, rest in @rests {
    nearness = eased(1.0 - rest.distance_to(@rests[gripped]) / grip_radius)
    if nearness > 0.0 {
      springs.push(GripSpring { id, stiffness: grip_stiffness * nearness })
    }
  }

  springs
}

// The spring's pull on its `from` end.
fn Spring.force(self, from: Node, to: Node, gape: F64) -> Vector {
  slack = (from.looseness + to.looseness) / 2.0 * gape
  gap = to.offset - from.offset - @axis * slack
  stretch = gap.x * @axis.x + gap.y * @axis.y
  excess = stretch - stretch.clamp(-easy_squash, easy_stretch + slack)
  drag = (to.speed - from.speed) * spring_damping
  @axis * (stretch * @stiffness + excess * tight_stiffness) + gap * shear_stiffness + drag
}
