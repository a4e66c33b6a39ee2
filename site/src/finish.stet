// The celebration, which lies at the table's edge so that the swatch can still be played with.
import ./choices
import ./paint/wool { Wool }
import ./play

const snippets = 40

live is_finished = play.scene.is_finished()

pub view Finish() {
  // A screen reader announces what appears in here.
  <div class="finish" role="status">
    if @is_finished {
      <Confetti/>
      <div class="note">
        <div>
          <strong>"Every cable is right!"</strong>
          <span>
            "{play.scene.swatch.undone.with_commas()} stitches undone. "
            "Fewest possible: {play.scene.fewest}."
          </span>
        </div>
        <button class="primary small" on.click={choices.choose_another()}>"Another swatch"</button>
      </div>
    }
  </div>
}

// Snippets of wool, which fall once. The multipliers only scatter them.
view Confetti() {
  for at in 0..snippets {
    wool = Wool.all[at % Wool.all.size]
    <i
      style.left="{at * 37 % 100}%"
      style.animation-delay="{at * 173 % 900}ms"
      style.animation-duration="{1800 + at * 271 % 1200}ms"
      style.border-color="hsl({wool.hue} {wool.saturation}% {wool.lightness}%)"
    ></i>
  }
}
