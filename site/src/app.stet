import ./actions { Actions }
import ./chart_sheet { ChartSheet }
import ./keys { KeysButton }
import ./pattern { Pattern }
import ./sound
import ./speaker { BrowserSpeaker, Speaker }
import ./stage { Stage }
import ./tally { Tally }
import ./workbench { Workbench }

with Speaker = BrowserSpeaker {}

view Page() {
  <main
    class="light"
    on.pointerdown={if not event.touch { sound.wake() }}
    on.pointerup={sound.wake()}
    on.keydown={
      sound.wake()
      keys.press(event)
    }
  >
    <header>
      <h1><span>"Unravel the "</span> "Fisherman’s Sweater"</h1>
      <p>"Go on. You know you’ve always wanted to."</p>
    </header>
    <Stage/>
    <div class="papers">
      <div class="fixing"><ChartSheet/><Workbench/></div>
      <div class="controls">
        <Guide/>
        <Actions/>
        <Tally/>
        <Pattern/>
        <footer>
          <label>
            <input
              type="checkbox"
              role="switch"
              checked={sound.is_on}
              on.change={sound.set_on(checked)}
            />
            "Sound"
          </label>
          <KeysButton/>
        </footer>
      </div>
    </div>
  </main>
}

view Guide() {
  <ul class="guide">
    <li><b>"Stretch"</b> " the swatch by dragging it."</li>
    <li><b>"Drop"</b> " any stitch with a tap. A ladder runs down to it, following the twists."</li>
    <li><b>"Mend"</b> " it by drawing the hook up from the ladder’s foot."</li>
    <li><b>"Pull"</b> " the red tag, and keep pulling."</li>
    <li><b>"Cross"</b> " a cable again with the purple needle, if it doesn’t match the chart."</li>
  </ul>
}
