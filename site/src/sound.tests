import test_tabs { BrowserTab, open_tab }
import ./page_helpers { click_at, go_back_to_start, play_keys, prompt, spot_on_pad }

type SilentSounds {}

SilentSounds is Sounds {
  fn play(self, _source: AudioScheduledSourceNode, _start: F64, _stop: F64) {}
}

with test_tabs, Sounds = SilentSounds {}

// Makes every kind of sound, and returns how many had started after each step: a push into a wall,
// four strokes, a tear, a rub, the shading, and the stroke that finishes the pad.
fn sounds_of_a_game(tab: BrowserTab) -> List<Int> {
  var counts = List<Int>()
  for letters in ["l", "ruld"] {
    play_keys(tab, letters)
    counts.push(Sounds.play.calls.size)
  }

  tab.click("Tear it off")
  counts.push(Sounds.play.calls.size)
  click_at(tab, spot_on_pad(tab, 140.0, 400.0))
  counts.push(Sounds.play.calls.size)
  tab.click("Shade it")
  counts.push(Sounds.play.calls.size)
  play_keys(tab, "d")
  expect prompt(tab).starts_with("Finished")
  counts + [Sounds.play.calls.size]
}

test "with the sound on, each step has its sound, and the last adds a chime of four notes" {
  expect sounds_of_a_game(open_tab("/")) == [1, 5, 6, 7, 8, 13]
}

test "with the sound off nothing sounds, even after a reload, until it's turned on again" {
  set_time_limit(120s)
  tab = open_tab("/")
  tab.click("Sound")
  if each(false, true) { tab.reload() }
  expect sounds_of_a_game(tab) == [0, 0, 0, 0, 0, 0]
  tab.click("Sound")
  tab.press("z")
  play_keys(tab, "u")
  expect Sounds.play.calls.size == 1
}

test "the switch silences a page that has already made a sound" {
  tab = open_tab("/")
  play_keys(tab, "l")
  tab.click("Sound")
  expect sounds_of_a_game(tab) == [1, 1, 1, 1, 1, 1]
}

test "Redo sounds like a stroke, and Redo all like one tear and its last stroke" {
  set_time_limit(120s)
  tab = open_tab("/")
  play_keys(tab, "ruld d")
  go_back_to_start(tab)
  before = Sounds.play.calls.size
  tab.press("y")
  expect Sounds.play.calls.size == before + 1
  tab.press("a")

  // The chime has four notes.
  expect Sounds.play.calls.size == before + 7
}

test "the sound stays off once it has been turned off" {
  tab = open_tab("/")
  expect tab.attribute("Sound", "aria-pressed") == "true"
  tab.click("Sound")
  tab.reload()
  expect tab.attribute("Sound", "aria-pressed") == "false"
}
