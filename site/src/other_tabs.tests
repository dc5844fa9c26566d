// Several tabs that share one browser's storage.
import json
import random
import test_tabs { BrowserTab, open_tab }
import ./layouts { three_star_handrail }
import ./player {
  blank, center, cut_and_test, job_tab, offers_a_choice, open_link_to, pick, trying_a_link,
}
import ./rules/logbook { Logbook }
import ./rules/outline { Pose }

with test_tabs

test "another tab neither follows a link's layout nor disturbs it" {
  first = trying_a_link()
  second = open_tab("/")
  second.press("left")
  expect center(second, 1) == "13.8 0" and center(first, 1) == "0 3"
  first.press("right")
  expect center(second, 1) == "13.8 0"
  first.click("Back to my layout")
  expect center(first, 1) == "13.8 0"
}

test "looking at a link in another tab doesn't cost a player their own layout" {
  tab = open_tab("/")
  tab.press("left")
  open_link_to(three_star_handrail).close()
  tab.reload()
  expect center(tab, 1) == "13.9 0"
}

// A model of one tab in the first job. It knows a layout by its square's center, in steps.
type Center = (Int, Int)

data Model {
  square: Center,
  is_link: Bool = false,
  undo: List<Center> = [],
  redo: List<Center> = [],
  is_nudging: Bool = false,
}

fn Model.move_to(edit self, square: Center) {
  if square != @square {
    @undo.push(@square)
    @redo.clear()
  }

  @square = square
  @is_nudging = false
}

type Act =
  | nudge
  | spread
  | lay_best
  | undo
  | redo
  | cut
  | link
  | keep
  | go_back
  | reload
  | change_job

// Does one thing in a tab, and to its model. `own` is the player's saved layout.
fn play(act: Act, tab: BrowserTab, edit model: Model, own: Center) {
  match act {
    :nudge => {
      tab.press("left")
      to = (model.square.0 - 1, model.square.1)
      if model.is_nudging { model.square = to } else { model.move_to(to) }
      model.is_nudging = true
    }
    :spread => {
      tab.click("Spread the nuts out")
      model.move_to((140, 0))
    }
    :lay_best => {
      tab.click("Lay it out again")
      model.move_to((0, 30))
    }
    :undo => {
      tab.press("ctrl+z")
      to = model.undo.pop() else return
      model = Model { ..model, square: to, redo: model.redo + [model.square], is_nudging: false }
    }
    :redo => {
      tab.press("ctrl+shift+z")
      to = model.redo.pop() else return
      model = Model { ..model, square: to, undo: model.undo + [model.square], is_nudging: false }
    }
    :cut => {
      for key in ["c", "escape", "escape"] { tab.press(key) }
      pick(tab, "Square")
    }
    :link => {
      tab.visit("/?wrench=handrail_0.0.0_0.50.0")
      model = Model { square: (0, 50), is_link: true }
    }
    :keep => if model.is_link {
      tab.click("Keep this layout")
      model = Model { square: model.square, undo: if model.square == own { [] } else { [own] } }
    }
    :go_back => if model.is_link {
      tab.click("Back to my layout")
      model = Model { square: own }
    }
    :reload => {
      tab.reload()
      model = Model { square: own }
    }
    :change_job => {
      for job in [2, 1] { tab.click(job_tab(job)) }

      // While the tabs have the focus, an arrow key changes the job.
      tab.focus(blank)
      model = Model { square: own }
    }
  }
}

fn drawn(square: Center) -> Text { "{F64(square.0) / 10.0} {F64(square.1) / 10.0}" }

test "whatever two tabs do, the saved layout is the last that was the player's own or was kept" {
  set_time_limit(480s)
  tabs = [open_link_to(three_star_handrail), open_tab("/")]
  cut_and_test(tabs[0])
  tabs[0].reload()

  var own = (140, 0), rng = random.new(1)
  var models = [Model { square: own }, Model { square: own }]
  acts = Act.all[..] + [Act.nudge, :nudge, :undo, :link]
  for _ in 0..500 {
    turn = rng.below(2)
    play(acts[rng.below(acts.size)], tabs[turn], edit models[turn], own)
    if not models[turn].is_link { own = models[turn].square }

    stored = json.decode<Logbook>(tabs[turn].stored(:local, "one-wrench") else "")
    square = stored.draft(:handrail).get(1) else Pose { x: 14_000 }
    expect (square.x / 100, square.y / 100) == own

    for i, tab in tabs {
      if not models[i].is_link and models[i].square != own { models[i] = Model { square: own } }
      expect center(tab, 1) == drawn(models[i].square)
      expect offers_a_choice(tab) == models[i].is_link
      expect tab.is_disabled("Undo") == models[i].undo.is_empty()
      expect tab.is_disabled("Redo") == models[i].redo.is_empty()
    }
  }
}
