// Buttons for all that can be done by hand, and for the long jobs.
import icons { Icon }
import ./play

live attached = play.scene.swatch.attached
live has_ladders = play.scene.swatch.yarn.in_ladders > 0
live is_whole = play.scene.swatch.pulled_count() == 0
live is_unravelling = play.scene.loose_end.winding == :out(0)
live is_knitting = play.scene.loose_end.winding == :back

pub view Actions() {
  <div class="actions">
    <button disabled={not @has_ladders} on.click={play.toggle_mending()}>
      if play.scene.hook.has_errands() {
        <Icon name={icons.pause}/>"Stop mending"
      } else {
        <Icon name={icons.chevrons_up}/>"Mend ladders"
      }
    </button>
    <button disabled={@attached == 0 or @is_unravelling} on.click={play.pull_row()}>
      <Icon name={icons.chevrons_right}/>"Pull a row"
    </button>
    <button
      class="primary"
      disabled={@attached == 0}
      on.click={play.wind(if @is_unravelling { :still } else { :out(0) })}
    >
      if @is_unravelling {
        <Icon name={icons.pause}/>"Stop pulling"
      } else {
        <Icon name={icons.fast_forward}/>"Unravel it all"
      }
    </button>
    <button disabled={@is_whole} on.click={play.wind(if @is_knitting { :still } else { :back })}>
      if @is_knitting {
        <Icon name={icons.pause}/>"Stop knitting"
      } else {
        <Icon name={icons.rewind}/>"Knit it back"
      }
    </button>
  </div>
}
