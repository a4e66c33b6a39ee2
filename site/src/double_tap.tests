// For half a second after a drop, a tap on one of its rungs does nothing.
import test_tabs { css, wait }
import ./handling { Handling }
import ./hands { Hands }
import ./helpers { place_of, run_for, tally, tap, whole_tally }
import ./ladder
import ./page_helpers { at_stitch, click_at, counts_on, figures, open_table, point_at }
import ./scene { Scene }

test "a double tap near the top is one drop, and a later tap calls the hook" {
  var scene = Scene(6)
  place = place_of(scene, 30, 1)
  for seconds in [each(0.2, 0.05, 0.1, 0.15, 0.3, 0.4, 0.48), 3.0] {
    tap(edit scene, place)
    run_for(edit scene, Hands(), seconds)
  }

  expect scene.swatch.undone == 3 and tally(scene) == (28_826, 78, 200)
  scene.cancel_drop()
  expect scene.swatch == Scene(6).swatch

  for seconds in [each(1.0, 0.5), 3.0] {
    tap(edit scene, place)
    run_for(edit scene, Hands(), seconds)
  }

  expect scene.swatch.undone == 3 and tally(scene) == whole_tally
  expect not scene.can_cancel_drop()
}

test "a double tap near the top can be cancelled, by pointer or cursor, and a slow one mends"
    with test_tabs {
  set_time_limit(2m)
  tab = open_table()
  is_by_cursor = each(false, true)
  for (gap, in_ladders) in [(200ms, "78 mm"), (1s, "0 mm")] {
    point_at(tab, at_stitch(30, 1))
    for pause in [gap, 3s] {
      if is_by_cursor {
        tab.press_in(css("canvas"), "enter")
      } else {
        click_at(tab, at_stitch(30, 1))
      }

      wait(pause)
    }

    expect counts_on(tab) == ["0", "3"] and figures(tab)[1] == in_ladders
    expect tab.is_disabled("Cancel last drop") == (gap == 1s)
    tab.press("z")
    expect counts_on(tab) == ["0", if gap == 1s { "3" } else { "0" }] and figures(tab)[1] == "0 mm"
  }
}

type TopRow = Int where 26 <= it <= 32
type DropOrCancel = tap(TopRow, is_left: Bool) | drop_crossing | cancel

// How many sixtieths of a second pass after a deed.
type Pause = Int where 0 <= it <= 31
type QuickDeeds = List<(DropOrCancel, Pause)> where it.size <= 8

test "a tap on a rung calls the hook, just if the drop that made it is half a second old" (
  deeds: QuickDeeds,
) {
  set_time_limit(2m)
  var scene = Scene(6), now = 0
  chart = scene.chart
  scene.choose(scene.swatch.fabric.crossing_of(chart.id_at(28, 3)))

  // `ahead` has the stitches that are still to fall, and `latest` has those of the latest drop.
  var made_at = Map<Size, Int>(), ahead = List<Size>(), latest = List<Size>()
  for (deed, pause) in deeds {
    var targets = List<Size>()
    match deed {
      :tap(row, is_left) => {
        targets = [chart.id_at(row, if is_left { 1 } else { 32 })]
        scene.touch(targets[0])
      }
      :drop_crossing => {
        targets = [3, 4, 5, 6].map(column => chart.id_at(28, column))
        scene.drop_crossing()
      }
      :cancel => {
        if scene.can_cancel_drop() { ahead.retain(id => not latest.has(id)) }
        scene.cancel_drop()
      }
    }

    own = targets.flat_map(id => ladder.path_to(scene.swatch, id)).filter(id => not ahead.has(id))
    if not own.is_empty() { latest = own }
    for id in own { made_at[id] = now }
    ahead.extend(own)

    now += pause
    for change in scene.advance(F64(pause) / 60.0, Handling {}) {
      wale = scene.swatch.fabric.wale(change.id)
      ahead.retain(id => if change.kind == :hooked { not wale.has(id) } else { id != change.id })
    }

    var idle = copy scene
    idle.stop_mending()
    for id, moment in made_at {
      if scene.swatch.states[id] != :dropped { continue }
      var tapped = copy idle
      tapped.touch(id)
      expect tapped.hook.has_errands() == (now - moment >= 30)
      if now - moment < 30 { expect tapped == idle }
    }
  }
}
