import ./stage { Stage }
import ./tally { Tally }

view Page() {
  <main class="light">
    <header>
      <h1><span>"Unravel the "</span> "Fisherman’s Sweater"</h1>
      <p>"Go on. Nobody will make you knit it again."</p>
    </header>
    <div class="table-top"><Stage/></div>
    <div class="controls">
      <Tally/>
    </div>
  </main>
}
