// The printed chart, and its key. It's drawn from the design alone, so it can't show a mistake.
import ./chart { Side }
import ./design { Design, Seed }
import ./grid { Area, Grid, Symbol, sheet_size }
import ./play
import ./vector { Vector }

const key_cell = Area { corner: Vector {}, size: Vector { x: 12.0, y: 10.0 } }
const key_crossing = Area { corner: Vector {}, size: Vector { x: 32.0, y: 10.0 } }

live seed = play.scene.seed
live chosen = play.scene.needle.chosen

pub view ChartSheet() {
  <figure class="chart">
    <Sheet key={@seed} seed={@seed}/>
    <figcaption>
      <span><Sample area={key_cell}><path class="knit" d={key_cell.path()}/></Sample>"Knit"</span>
      <span><Sample area={key_cell}><Purls areas={[key_cell]}/></Sample>"Purl"</span>
      for in_front in Side.all {
        symbol = Symbol { area: key_crossing, in_front, share: 0.5, behind: :knit }
        <span>
          <Sample area={key_crossing}><Cross symbol={symbol}/></Sample>
          if in_front == :left { "Left in front" } else { "Right in front" }
        </span>
      }
    </figcaption>
  </figure>
}

view Sample(area: Area, children: view()) {
  <svg width={area.size.x} height={area.size.y} aria-hidden="true">children()</svg>
}

view Sheet(seed: Seed) {
  live grid = Grid(Design(seed).chart())

  // The chart has cells for stitches that are pulled out, which the swatch can't point at.
  var hovered: (Size, Size)? = none
  live pointed_at = play.aimed_stitch else play.hands.stitch_under(play.scene)
  live aimed = @pointed_at.map(id => play.scene.swatch.fabric.stitches[id])
  live marked = @aimed.map(stitch => (stitch.row, stitch.column)) else @hovered

  fn hover(point: Vector?) {
    @hovered = if point is some(it) { @grid.cell_at(it) } else { none }
    play.aim_at(@hovered.map(((row, column)) => :stitch(@grid.chart.id_at(row, column))))
  }

  // The keyboard chooses a crossing with the swatch's cursor, so this takes no focus.
  <div
    class="sheet"
    role="presentation"
    on.click={if @grid.crossing_near(point_of(event)) is some(crossing) { play.choose(crossing) }}
    on.pointermove={if not event.touch { hover(point_of(event)) }}
    on.pointerleave={hover(none)}
  >
    <svg viewBox="0 0 {sheet_size.x} {sheet_size.y}" role="img" aria-label="The design’s chart">
      <path class="knit" d={@grid.whole().path()}/>
      <Purls areas={@grid.purls()}/>
      <path class="lines" d={@grid.lines()}/>
      for at, crossing in @grid.chart.crossings key at {
        <Cross symbol={@grid.symbol(crossing)}/>
      }
      for row in 0..@grid.chart.rows {
        place = @grid.number_place(row)
        <text x={place.x} y={place.y}>{row}</text>
      }
      if @chosen is some(at) and @grid.chart.crossings.get(at) is some(crossing) {
        <Outline kind="chosen" area={@grid.area_of(crossing)} gap={2.5}/>
      }
      if @marked is some((row, column)) {
        <Outline kind="marked" area={@grid.cells(row, column)} gap={0.5}/>
      }
    </svg>
  </div>
}

fn point_of(event: PointerEvent) -> Vector {
  Vector { x: event.x, y: event.y } * (sheet_size.x / event.width)
}

view Purls(areas: [Area]) {
  <path class="purl" d={areas.map(area => area.path()).join("")}/>
  <path class="dots" d={areas.map(area => "M{area.middle().x} {area.middle().y}h0").join("")}/>
}

view Cross(symbol: Symbol) {
  area = symbol.area

  <g class="crossing">
    <path class="knit" d={area.path()}/>
    <path
      class="behind {symbol.behind.name}"
      d={area.band(symbol.in_front.opposite(), 1.0 - symbol.share)}
    />
    <path class="front from-{symbol.in_front.name}" d={area.band(symbol.in_front, symbol.share)}/>
  </g>
}

view Outline(kind: Literal, area: Area, gap: F64) {
  <rect
    class={kind}
    x={area.corner.x - gap}
    y={area.corner.y - gap}
    width={area.size.x + 2.0 * gap}
    height={area.size.y + 2.0 * gap}
    rx={gap}
  />
}
