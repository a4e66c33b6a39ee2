// Where all the yarn is.
import ./play

live yarn = play.scene.swatch.yarn
live total = play.scene.swatch.total_length()

pub view Tally() {
  <section class="tally" aria-label="Yarn">
    <div class="bar" aria-hidden="true">
      <span class="knitted" style.flex-grow="{@yarn.knitted}"></span>
      <span class="in-ladders" style.flex-grow="{@yarn.in_ladders}"></span>
      <span class="in-heap" style.flex-grow="{@yarn.in_heap}"></span>
    </div>
    <dl>
      <Figure kind="knitted" label="Knitted" length={@yarn.knitted}/>
      <Figure kind="in-ladders" label="Loose in ladders" length={@yarn.in_ladders}/>
      <Figure kind="in-heap" label="Loose on the table" length={@yarn.in_heap}/>
      <Figure kind="total" label="All the yarn" length={@total}/>
    </dl>
  </section>
}

view Figure(kind: Literal, label: Str, length: Int) {
  <div class={kind}><dt>{label}</dt><dd>"{length.with_commas()} mm"</dd></div>
}
