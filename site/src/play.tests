import random
import test_tabs { BrowserTab }
import ./player { choose, figure, layout, open_game }

with test_tabs

// All that a player can do without leaving the tray, apart from Undo and Redo.
type Step = tilt | restart | hint | read_help | toggle_sound | choose_it_again

fn choose_tray(tab: BrowserTab, is_special: Bool) {
  if not is_special { return choose(tab, "Bank Shot") }
  tab.click("Menu")
  tab.click("Today's special")
}

fn take_step(tab: BrowserTab, step: Step, direction: Direction, is_special: Bool) {
  match step {
    :tilt => tab.press(direction.name)
    :restart => tab.press("r")
    :hint => tab.press("h")
    :read_help => for key in ["?", "escape"] { tab.press(key) }
    :toggle_sound => tab.click("Sound")
    :choose_it_again => choose_tray(tab, is_special)
  }
}

// A run in Chromium takes seconds, so there are few, and each has every kind of step twice.
test "while a tray is out, Undo leads back through every position that it has been in" {
  set_time_limit(120s)
  is_special = each(false, true)
  var dice = random.new(each(0..3)), steps = List<Step>()
  for _ in 0..2 { steps.extend(Step.all) }
  dice.shuffle(edit steps)
  tab = open_game()
  choose_tray(tab, is_special)
  var seen: List<(Text, Text)> = [(figure(tab, "tilts"), layout(tab))]
  for step in steps {
    for next in [Step.tilt, step] {
      take_step(tab, next, Direction.all[dice.below(4)], is_special)
      now = (figure(tab, "tilts"), layout(tab))
      if seen.last() != some(now) { seen.push(now) }
    }
  }

  for earlier in seen.reversed() {
    expect (figure(tab, "tilts"), layout(tab)) == earlier
    tab.press("z")
  }

  expect tab.is_disabled("Undo")
}
