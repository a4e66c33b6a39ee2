import ./actions { Actions }
import ./pattern { Pattern }
import ./stage { Stage }
import ./tally { Tally }

view Page() {
  <main class="light">
    <header>
      <h1><span>"Unravel the "</span> "Fisherman’s Sweater"</h1>
      <p>"Go on. You know you’ve always wanted to."</p>
    </header>
    <Stage/>
    <div class="controls">
      <Actions/>
      <Tally/>
      <Pattern/>
    </div>
  </main>
}
