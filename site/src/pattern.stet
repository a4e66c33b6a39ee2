// The swatch's number and name, and the choice of another.
import icons { Icon }
import ./choices
import ./design { Design, last_seed }
import ./paint/wool { Wool }

pub view Pattern() {
  <section aria-label="Pattern">
    <h2>{Design(choices.seed).title()}</h2>
    <div class="row">
      <SeedField/>
      <button class="end" on.click={choices.choose_another()}>
        <Icon name={icons.shuffle}/>"New swatch"
      </button>
    </div>
    <div class="wools" role="radiogroup" aria-label="Wool">
      for wool in Wool.all {
        <input
          type="radio"
          name="wool"
          aria-label={wool.title}
          checked={wool == choices.wool}
          style.background-color="hsl({wool.hue} {wool.saturation}% {wool.lightness}%)"
          on.change={choices.choose_wool(wool)}
        />
      }
      <span>{choices.wool.title}</span>
    </div>
  </section>
}

view SeedField() {
  var text = "{choices.seed}"
  live is_wrong = choices.parse_seed(@text) is none

  task follow_seed {
    restart on choices.seed

    @text = "{choices.seed}"
  }

  <label>
    "No."
    <input
      aria-label="Swatch number"
      aria-invalid={@is_wrong}
      inputmode="numeric"
      value={edit @text}
      on.change={if choices.parse_seed(@text) is some(seed) { choices.choose_seed(seed) }}
    />
  </label>
  if @is_wrong {
    <small role="alert">"Swatches go from 1 to {last_seed}."</small>
  }
}
