// A link's layout is kept apart from the player's own.
import json
import random
import test_tabs { BrowserTab, css, open_tab }
import ./layouts { three_star_handrail }
import ./player {
  area, blank, center, cut_and_test, drag, job_tab, link_to, open_link_to, pick, stars,
}
import ./rules/logbook { Logbook }

with test_tabs

// The player's own square is at (13.9, 0), and the link's is at (0, 3).
fn trying_a_link() -> BrowserTab {
  tab = open_tab("/")
  tab.press("left")
  tab.visit(link_to(three_star_handrail))
  tab
}

fn offers_a_choice(tab: BrowserTab) -> Bool {
  parts = ["This layout is from a link, and isn't saved.", "Keep this layout", "Back to my layout"]
  shown = parts.count(it => tab.is_visible(it))
  expect shown == 0 or shown == parts.size
  shown > 0
}

test "a link's layout can be moved and cut for its stars, and the player's own is still there" {
  tab = trying_a_link()
  tab.press("right")
  cut_and_test(tab)
  expect area(tab) == "259.8 mm²" and stars(tab, 1) == "3 stars"
  tab.reload()
  expect center(tab, 1) == "13.9 0" and stars(tab, 1) == "3 stars"
  expect not tab.screen().contains("link")
  tab.click("Lay it out again")
  expect center(tab, 1) == "0.1 3"
}

test "Undo stops at the link as it opened, and going back leaves nothing to undo or redo" {
  tab = trying_a_link()
  tab.press("right")
  tab.click("Undo")
  expect center(tab, 1) == "0 3" and tab.is_disabled("Undo")
  tab.click("Spread the nuts out")
  expect center(tab, 1) == "14 0" and offers_a_choice(tab)
  tab.click("Back to my layout")
  expect center(tab, 1) == "13.9 0" and not offers_a_choice(tab)
  expect tab.is_disabled("Undo") and tab.is_disabled("Redo")
}

test "keeping a link's layout saves it, as one move that can be undone" {
  tab = trying_a_link()
  tab.press("right")
  tab.click("Keep this layout")
  expect not offers_a_choice(tab)
  (is_undone, expected) = each((false, "0.1 3"), (true, "13.9 0"))
  if is_undone { tab.click("Undo") }
  expect center(tab, 1) == expected and tab.is_disabled("Undo") == is_undone
  tab.reload()
  expect center(tab, 1) == expected
}

test "another tab neither follows a link's layout nor disturbs it" {
  first = trying_a_link()
  second = open_tab("/")
  second.press("left")
  expect center(second, 1) == "13.8 0" and center(first, 1) == "0 3"
  first.press("right")
  expect center(second, 1) == "13.8 0"
  first.click("Back to my layout")
  expect center(first, 1) == "13.8 0"
}

test "a player who has no layout for a link's job goes back to its starting one" {
  tab = open_link_to("airlock_0.0.0_6.8.0_0.0.0")
  tab.press("left")
  if each(true, false) { tab.click("Back to my layout") } else { tab.reload() }
  expect tab.texts(css("h2")) == ["Airlock"] and center(tab, 0) == "-1 0"
}

test "dragging a nut in a link's layout doesn't save it either" {
  tab = trying_a_link()
  drag(tab, (0.0, 3.0), (2.0, 4.0))
  expect center(tab, 1) == "2 4" and offers_a_choice(tab)
  tab.reload()
  expect center(tab, 1) == "13.9 0"
}

test "either button hands the focus to the blank" {
  tab = trying_a_link()
  tab.click(each("Keep this layout", "Back to my layout"))
  expect tab.is_focused(blank)
}

test "both buttons and the main one are on a phone's first screen, side by side" {
  tab = open_link_to(three_star_handrail)
  width = each(320, 360, 412)
  tab.resize(width, 740)
  expect not tab.overflows_horizontally(css("html"))
  buttons = ["Keep this layout", "Back to my layout", "Cut and test"]
  boxes = buttons.map(it => tab.bounding_box(it))
  for i, box in boxes {
    expect box.x >= 0.0 and box.x + box.width <= F64(width) and box.y + box.height <= 740.0
    expect not tab.overflows_horizontally(buttons[i]) and not boxes[..i].any(it => it.overlaps(box))
  }
}

// A model of one tab in the first job. It knows a layout by its square's center, in steps.
type Center = (Int, Int)

data Model {
  square: Center,
  is_link: Bool = false,
  undo: List<Center> = [],
  redo: List<Center> = [],
  is_nudging: Bool = false,
}

fn Model.move_to(edit self, square: Center) {
  if square != @square {
    @undo.push(@square)
    @redo.clear()
  }

  @square = square
  @is_nudging = false
}

type Act =
  | nudge
  | spread
  | lay_best
  | undo
  | redo
  | cut
  | link
  | keep
  | go_back
  | reload
  | change_job

// Does one thing in a tab, and to its model. `own` is the player's saved layout.
fn play(act: Act, tab: BrowserTab, edit model: Model, own: Center) {
  match act {
    :nudge => {
      tab.press("left")
      to = (model.square.0 - 1, model.square.1)
      if model.is_nudging { model.square = to } else { model.move_to(to) }
      model.is_nudging = true
    }
    :spread => {
      tab.click("Spread the nuts out")
      model.move_to((140, 0))
    }
    :lay_best => {
      tab.click("Lay it out again")
      model.move_to((0, 30))
    }
    :undo => {
      tab.press("ctrl+z")
      to = model.undo.pop() else return
      model = Model { ..model, square: to, redo: model.redo + [model.square], is_nudging: false }
    }
    :redo => {
      tab.press("ctrl+shift+z")
      to = model.redo.pop() else return
      model = Model { ..model, square: to, undo: model.undo + [model.square], is_nudging: false }
    }
    :cut => {
      for key in ["c", "escape", "escape"] { tab.press(key) }
      pick(tab, "Square")
    }
    :link => {
      tab.visit("/?wrench=handrail_0.0.0_0.50.0")
      model = Model { square: (0, 50), is_link: true }
    }
    :keep => if model.is_link {
      tab.click("Keep this layout")
      model = Model { square: model.square, undo: if model.square == own { [] } else { [own] } }
    }
    :go_back => if model.is_link {
      tab.click("Back to my layout")
      model = Model { square: own }
    }
    :reload => {
      tab.reload()
      model = Model { square: own }
    }
    :change_job => {
      for job in [2, 1] { tab.click(job_tab(job)) }

      // While the tabs have the focus, an arrow key changes the job.
      tab.focus(blank)
      model = Model { square: own }
    }
  }
}

fn drawn(square: Center) -> Text { "{F64(square.0) / 10.0} {F64(square.1) / 10.0}" }

test "whatever two tabs do, the saved layout is the last that was the player's own or was kept" {
  set_time_limit(480s)
  tabs = [open_link_to(three_star_handrail), open_tab("/")]
  cut_and_test(tabs[0])
  tabs[0].reload()

  var own = (140, 0), rng = random.new(1)
  var models = [Model { square: own }, Model { square: own }]
  acts = Act.all[..] + [Act.nudge, :nudge, :undo, :link]
  for _ in 0..500 {
    turn = rng.below(2)
    play(acts[rng.below(acts.size)], tabs[turn], edit models[turn], own)
    if not models[turn].is_link { own = models[turn].square }

    stored = json.decode<Logbook>(tabs[turn].stored(:local, "one-wrench") else "")
    square = stored.draft(:handrail).get(1) else Pose { x: 14_000 }
    expect (square.x / 100, square.y / 100) == own

    for i, tab in tabs {
      if not models[i].is_link and models[i].square != own { models[i] = Model { square: own } }
      expect center(tab, 1) == drawn(models[i].square)
      expect offers_a_choice(tab) == models[i].is_link
      expect tab.is_disabled("Undo") == models[i].undo.is_empty()
      expect tab.is_disabled("Redo") == models[i].redo.is_empty()
    }
  }
}
