import test_tabs { BrowserTab, open_blank_tab, wait }
import ./page_helpers { open_table }

type FakeSpeaker {}

FakeSpeaker is Speaker {
  fn wake(self) {}
  fn sound(self, _change: Change) {}
}

with test_tabs, Speaker = FakeSpeaker {}

// Opens the page with the switch as it was left last time.
fn open_with_sound(is_wanted: Bool) -> BrowserTab {
  tab = open_blank_tab()
  tab.store(:local, "sound", "{is_wanted}")
  tab.resize(900, 480)
  tab.visit("/")
  tab.set_frame_rate(10)
  tab
}

// Whether the next half second has a sound in it, from a speaker that's awake.
fn is_heard() -> Bool {
  before = Speaker.sound.calls.size
  is_awake = Speaker.wake.calls.size > 0
  wait(500ms)
  is_awake and Speaker.sound.calls.size > before
}

test "sound that's switched on in the middle of unravelling is heard at once" {
  tab = open_with_sound(false)
  tab.click("Unravel it all")
  expect not tab.is_checked("Sound") and not is_heard()
  tab.click("Sound")
  expect is_heard()
}

test "stitches are heard just when the switch is on, however it was left and is flipped" {
  var is_wanted = each(true, false)
  by_key = each(true, false)
  tab = open_with_sound(is_wanted)
  tab.press("u")
  for _ in 0..3 {
    expect tab.is_checked("Sound") == is_wanted and is_heard() == is_wanted
    if by_key { tab.press_in("Sound", "space") } else { tab.click("Sound") }
    is_wanted = not is_wanted
  }
}

test "sound is on until it's switched off, which is remembered" {
  tab = open_table()
  expect tab.is_checked("Sound")
  tab.click("Sound")
  tab.reload()
  expect not tab.is_checked("Sound")
}
