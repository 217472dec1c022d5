// The guide, which the page calls "How to play".
import test_tabs { BrowserTab, css }
import ./helpers/player { drop_orange, open_game }
import ./helpers/readings { is_inside }

with test_tabs

test "the guide gives the rules' figures" {
  tab = open_game()
  tab.click("How to play")
  for words in [
    "the orange's eight sides is on the ground gathers what lies there, up to 10 mm. Let go",
    "The peel gives 5, and",
    "the latest that's at least 2 seconds behind",
    "until the orange has gone 3 seconds from the mark",
    "Easy peeler: 16 mm of coat or less, in all",
  ] {
    expect tab.has_text(css("dialog"), words)
  }
}

test "the guide gives each coat's protection against each hazard" {
  tab = open_game()
  tab.click("How to play")
  expect tab.texts(css("th")) == ["Coat", "Drops", "Rocks", "Thorns"]
  expect tab.texts(css("td")).chunks(4).map(row => row.join(" "))
    == ["snow 4 1 1", "wet mud 2 1 1", "baked mud 1 4 2", "sand 1 1 4"]
  tab.resize(360, 700)
  expect tab.bounding_box(css("table")).width <= tab.bounding_box(css("dialog h2")).width
  tab.click("Got it")
  expect tab.count(css("dialog")) == 0
}

test "the guide has a key to every color on the map, and explains going back" {
  tab = open_game()
  tab.resize(360, 700)
  tab.click("How to play")
  expect tab.has_text(css("dialog"), "B or “Go back” returns to the latest")
  expect tab.has_text(css("dialog"), "The run is then practice, and nothing is saved")
  expect not tab.overflows_horizontally(css("dialog"))
  expect is_inside(tab.bounding_box("Got it"), 360, 700)
  names = tab.texts(css(".map-key li"))
  styles = List.filled_by(names.size, at => {
    tab.attribute(css(".map-key li:nth-child({at + 1}) .patch"), "style") else panic("no color")
  })

  tab.click("Got it")
  drop_orange(tab, :millstream)

  // These are the places on the Millstream where each ground first comes.
  places = [1, 3, 6, 7, 9, 4, 12, 23]
  expect names == ["Snow", "Bare rock", "Grass", "Mud", "Hot slabs", "Water", "Sand", "Boardwalk"]
  for at, place in places {
    on_map = tab.attribute(css(".grounds span:nth-child({place})"), "style") else panic("no color")
    expect styles[at].contains("background-color") and on_map.contains(styles[at])
  }
}

test "the guide explains Undo, and lists its key" {
  tab = open_game()
  tab.click("How to play")
  expect tab.has_text(css("dialog"), "U or “Undo” puts the orange where it was")
  expect tab.texts(css("dialog footer small"))
    == ["P pauses, B goes back, U is Undo, R starts over, M mutes."]
}

// Whether each line of the guide's list of keys begins with a key, and no word runs out of it.
fn breaks_between_entries(tab: BrowserTab) -> Bool {
  list = tab.bounding_box(css("dialog footer small"))
  keys = tab.bounding_boxes(css("dialog footer kbd"))
  keys.all(key => keys.any(first => first.y == key.y and first.x.is_near(list.x, 1.0)))
    and keys.any(key => key.y + 1.5 * key.height > list.y + list.height)
    and not tab.overflows_horizontally(css("dialog footer, dialog footer small"))
}

test "at any width, the guide's list of keys breaks only between its entries" {
  set_time_limit(2m)
  tab = open_game()
  tab.click("How to play")

  // From 560 up, the guide gets no wider, so a short window and a large one stand for the rest.
  var windows: List<(Int, Int)> = [(800, 370), (1280, 800)]
  for width in 360..=560 by 4 { windows.push((width, 700)) }

  var broken = List<(Int, Int)>()
  for (width, height) in windows {
    tab.resize(width, height)
    if not breaks_between_entries(tab) { broken.push((width, height)) }
  }

  expect broken.size == 0
}

test "the keyboard alone can find out what the marks beside a trail mean" {
  tab = open_game()
  tab.press("tab")
  tab.press("enter")
  expect tab.has_text(css("dialog"), "Easy peeler")
  expect tab.has_text(css("dialog"), "The highest freshness of any finished run")
  expect tab.has_text(css("dialog"), "needs at least 55% fresh, and once won, it's kept")
}

test "whatever a tooltip says, the guide says too" {
  tab = open_game()
  tab.store(:local, "logbook", `{"bests":{"goat_track":{"ribbons":["chilled"],"freshness":72}}}`)
  rosettes = [1, 2, 3].map(place => ".trail:first-child .rosette:nth-child({place})")
  tips = (rosettes + [".best"]).map(target => {
    tab.attribute(css(target), "data-tip") else panic("it has no tooltip")
  })

  // There are no others, apart from the same ribbons on the other two trails.
  expect tab.count(css("[data-tip]")) == tips.size + 2 * rosettes.size
  tab.click("How to play")
  for tip in tips {
    for sentence in tip.split_text(". ") { expect tab.has_text(css("dialog"), sentence) }
  }
}
