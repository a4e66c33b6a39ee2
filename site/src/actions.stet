// Buttons for all that can be done by hand, and for the long jobs.
import icons { Icon }
import ./commands { Command }
import ./play

pub view Actions() {
  <div class="actions">
    <Action command={:stretch}><Icon name={icons.move_horizontal}/></Action>
    <Action command={:pull_row}><Icon name={icons.chevrons_right}/></Action>
    <Action command={:drop}><Icon name={icons.chevrons_down}/></Action>
    <Action command={:mend}><Icon name={icons.chevrons_up}/></Action>
    <Action command={:unravel}><Icon name={icons.fast_forward}/></Action>
    <Action command={:knit_back}><Icon name={icons.rewind}/></Action>
  </div>
}

pub view Action(command: Command, children: view()) {
  live is_running = command.is_running(play.scene)

  <button
    class.primary={command == :unravel}
    disabled={not command.is_possible(play.scene)}
    aria-keyshortcuts={command.key}
    on.click={play.run(command)}
  >
    if @is_running {
      <Icon name={icons.pause}/>{command.stop_label}
    } else {
      children() {command.label}
    }
  </button>
}
