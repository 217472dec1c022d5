// What holds the orange, and for how long.
import random
import test_tabs { BrowserTab, css, wait }
import ./helpers/expected { expect_held_figures, expect_held_finish, expect_practice_finish }
import ./helpers/player {
  Holder, holding_finger, let_go, open_game, open_phone, start_run, take_hold, tap, wait_for_picnic,
}
import ./helpers/readings { standing }
import ./helpers/screens { Screen, screen_of }

with test_tabs

test "the orange rolls while a key is held, and bounces once it's let go" {
  tab = start_run(:goat_track)
  expect tab.is_visible("Bouncing")
  key = each("space", "down")
  tab.key_down(key)
  wait(1s)
  expect tab.is_visible("Rolling")
  tab.key_up(key)
  expect tab.is_visible("Bouncing")
}

test "the mouse still holds once it's dragged onto Pause, and letting go there presses nothing" {
  tab = start_run(:goat_track, held_by: :mouse)
  tab.point_at("Pause", 24.0, 24.0)
  expect tab.is_visible("Rolling")
  let_go(tab, :mouse)
  expect tab.is_visible("Bouncing") and screen_of(tab) == :run
}

test "a finger holds the orange, even over the gauge" {
  tab = open_phone()
  tab.tap("Drop the orange")
  tab.finger_down(css("#stage"), 200.0, each(300.0, 650.0))
  expect tab.is_visible("Rolling")
  tab.finger_up()
  expect tab.is_visible("Bouncing")
}

test "an orange goes on rolling after a pause, if Space was never let go" {
  tab = start_run(:goat_track, held_by: :space)
  tab.press("p")
  tab.press("p")
  wait(2s)
  expect tab.is_visible("Rolling")
}

test "whatever holds the button holds it until it's let go, in a pause or after one" {
  set_time_limit(5m)
  tab = start_run(:goat_track)
  holder = each(Holder.all)
  is_let_go_in_pause = each(true, false)

  // Enter presses "Carry on", and after a Tab it presses "Start over".
  for way_out in ["p", "escape", "enter", "tab enter"] {
    take_hold(tab, holder)

    // A finger that slides still holds.
    if holder == :finger {
      tab.finger_move(css("#stage"), 80.0, 300.0, finger: holding_finger)
    }

    tab.press("p")
    if is_let_go_in_pause { let_go(tab, holder) }
    expect tab.is_visible("Carry on")

    for key in way_out.split(' ') { tab.press(key) }
    expect not tab.is_visible("Carry on")
    if not is_let_go_in_pause {
      expect tab.is_visible("Rolling")
      let_go(tab, holder)
    }

    expect tab.is_visible("Bouncing")
  }
}

test "letting go of Space after clicking Pause leaves the game paused" {
  tab = start_run(:goat_track, held_by: :space)
  tab.click("Pause")
  tab.key_repeat("space")
  tab.key_up("space")
  expect tab.is_visible("Carry on")
}

test "leaving the tab pauses, and lets go of a key whose release would be missed" {
  tab = start_run(:goat_track)
  tab.key_down("down")
  if each(true, false) { tab.press("p") }
  tab.hide()
  tab.show()
  tab.click("Carry on")
  expect tab.is_visible("Bouncing")
}

fn slip_and_pause() -> BrowserTab {
  tab = start_run(:millstream, held_by: :space)
  wait(28s)
  tab.press("b")
  tab.key_up("space")
  tab.press("p")
  tab
}

test "a key that goes down in the pause holds the orange after an undo" {
  set_time_limit(5m)
  tab = slip_and_pause()
  tab.key_down(each("space", "down"))
  tab.press("u")
  expect tab.is_visible("Get ready…") and tab.is_visible("Rolling")
  expect_held_finish(tab)
}

test "Space that goes down and comes up in the pause carries on, and doesn't hold" {
  set_time_limit(5m)
  tab = slip_and_pause()
  tab.press("space")
  expect not tab.is_visible("Carry on") and tab.is_visible("Bouncing")
}

test "Space that goes down at the finish holds the orange after B, and then presses nothing" {
  set_time_limit(5m)
  tab = start_run(:millstream, held_by: :space)
  wait(60s)
  wait_for_picnic(tab, within: 70s)
  tab.key_up("space")
  tab.key_down("space")
  tab.press("b")
  expect standing(tab) == "The picnic, 74%, 7, Practice"
  expect tab.is_visible("Get ready…") and tab.is_visible("Rolling")
  wait_for_picnic(tab, within: 70s)
  tab.focus("Roll again")
  tab.key_repeat("space")
  tab.key_up("space")
  expect_held_figures(tab)
  expect_practice_finish(tab)
}

table buttons_on(screen: Screen) -> List<Text> {
  :title  => ["The Millstream", "How to play", "Drop the orange"]
  :guide  => ["Got it"]
  :run    => ["Mute", "Go back", "Pause"]
  :pause  => ["Carry on", "Start over", "Choose a trail"]
  :finish => ["Roll again", "Choose a trail"]
}

// What the player knows of something that's down.
data Press { has_met_a_run: Bool = false, has_left_window: Bool = false }

// Takes one step at random, and notes in `presses` what it did.
fn wander(tab: BrowserTab, edit presses: Map<Holder, Press>, edit dice: random.Rng) {
  screen = screen_of(tab)
  holder = Holder.all[dice.below(Holder.all.size)]
  is_key = holder is :space | :down
  match dice.below(20) {
    0..=7 => if presses.swap_remove(holder) is some(press) {
      before = tab.texts(css("h1, h2, .tag"))
      let_go(tab, holder)

      // Only a key that has been in menus all along may press a button.
      if press.has_met_a_run or not is_key { expect tab.texts(css("h1, h2, .tag")) == before }
    } else if is_key or screen is :title | :run {
      take_hold(tab, holder)
      presses[holder] = Press {}
    }
    8..=9 => for key in [Holder.space, Holder.down] {
      if presses.has(key) { tab.key_repeat(key.name) }
    }
    10..=13 => tab.press(["p", "escape", "b", "u", "r", "enter"][dice.below(6)])
    14..=18 => tap(tab, buttons_on(screen)[dice.below(buttons_on(screen).size)])
    else => {
      tab.hide()
      tab.show()
      for _, edit press in presses { press.has_left_window = true }
    }
  }
}

test "in a run, the orange is held just when a key or a press is down, and the window wasn't left" {
  set_time_limit(10m)
  tab = open_game()
  tab.resize(800, 800)
  var dice = random.new(each(1, 2, 3)), presses = Map<Holder, Press>()
  for _ in 0..300 {
    wander(tab, edit presses, edit dice)
    if screen_of(tab) != :run { continue }

    for _, edit press in presses { press.has_met_a_run = true }
    is_down = presses.any((_, press) => not press.has_left_window)
    expect tab.texts(css(".control strong")) == [if is_down { "Rolling" } else { "Bouncing" }]
  }
}

test "a key holds from whichever menu it went down in, however the run then starts or carries on" {
  set_time_limit(10m)
  key = each("space", "down")
  tab = open_game()
  tab.resize(800, 1000)

  // Each is the way to a menu, and then the way from there to a run. Keys are in lower case.
  ways: List<(Str, Str)> = [
    ("", "Drop the orange"),
    ("p, Choose a trail", "enter"),
    ("p, Choose a trail, How to play", "escape, Drop the orange"),
    ("p", "p"),
    ("p", "escape"),
    ("p", "Carry on"),
    ("p", "r"),
    ("p", "b"),
    ("b, p", "u"),
    ("finish", "b"),
    ("finish", "Try the home stretch"),
    ("finish", "Roll again"),
  ]

  for (to_menu, to_run) in ways {
    go(tab, to_menu)
    tab.key_down(key)
    tab.key_repeat(key)
    go(tab, to_run)
    expect screen_of(tab) == :run and tab.is_visible("Rolling")

    // The key is now the run's, even back in a menu.
    tab.press("p")
    tab.key_repeat(key)
    tab.key_up(key)
    expect screen_of(tab) == :pause
    tab.press("p")
    expect tab.is_visible("Bouncing")
  }
}

fn go(tab: BrowserTab, steps: Str) {
  for step in steps.split_text(", ") {
    match step {
      "" => {}
      "finish" => wait_for_picnic(tab, within: 70s)
      else => if step == step.lower_ascii() { tab.press(step) } else { tap(tab, step) }
    }
  }
}

test "↓ still chooses a trail, and with Command it leaves no hold behind" {
  tab = open_game()
  tab.focus("The Goat Track")
  tab.press("down")
  expect tab.is_checked("The Millstream")

  tab.click("How to play")
  tab.key_down("meta")
  tab.key_down("down")
  tab.key_up("meta")
  tab.click("Got it")
  tab.click("Drop the orange")
  expect tab.is_visible("Bouncing")
}
