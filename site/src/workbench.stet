// The controls for finding a wrong crossing and putting it right.
import icons { Icon }
import ./actions { Action }
import ./caption { about_needle }
import ./choices
import ./play

pub view Workbench() {
  <section class="workbench" aria-label="Fixing cables">
    <p role="status" aria-busy={play.scene.is_busy()}>{about_needle(play.scene)}</p>
    <div class="actions">
      <Action command={:drop_crossing}><Icon name={icons.chevrons_down}/></Action>
      <Action command={:recross}><Icon name={icons.arrow_left_right}/></Action>
      <Action command={:show_wrong}><Icon name={icons.search}/></Action>
      <Action command={:put_back}><Icon name={icons.undo_2}/></Action>
      <Action command={:cancel_drop}><Icon name={icons.rotate_ccw}/></Action>
    </div>
    <dl>
      <div><dt>"Crossings wrong"</dt><dd>{play.scene.swatch.wrong.size}</dd></div>
      <div><dt>"Stitches undone"</dt><dd>{play.scene.swatch.undone.with_commas()}</dd></div>
    </dl>
    <label>
      <input
        type="checkbox"
        role="switch"
        checked={choices.has_mistakes}
        on.change={choices.choose_mistakes(checked)}
      />
      "Knit it with mistakes"
    </label>
  </section>
}
