// Several tabs that share one browser's storage.
import json
import random
import test_tabs { BrowserTab, css, open_tab, wait }
import ./layouts { three_star_handrail, three_star_plumbing }
import ./player {
  blank, both_stars, center, cut_and_test, cut_unwatched, job_tab, link_to, notices,
  offers_a_choice, open_in_gloves, open_link_to, opened_with, pick, put_square_in_hex, stars,
  trying_a_link, watch_the_show,
}
import ./rules/jobs { Mode }
import ./rules/logbook { Logbook }
import ./rules/outline { Pose }
import ./words

with test_tabs

// Following each other's moves.

test "a move in a tab that was left open doesn't erase a layout that was made since" {
  (first, second) = (open_tab("/"), open_tab("/"))
  put_square_in_hex(first, 3.0)
  for key in ["n", "right"] { second.press(key) }
  first.reload()
  expect center(first, 0) == "-10.9 0" and center(first, 1) == "-11 3"
}

test "a tab that was asleep catches up too" {
  tab = open_tab("/")
  tab.hide()
  tab.store(:local, "one-wrench", `{"drafts":{"handrail":[{},{"y":3000}]}}`, is_heard: false)
  tab.show()
  tab.press("left")
  expect center(tab, 1) == "-0.1 3"
}

test "a tab isn't disturbed when another saves the layout that it already has" {
  (first, second) = (open_tab("/"), open_tab("/"))
  first.click("Zoom in")
  for job in [2, 1] { second.click(job_tab(job)) }
  expect first.is_visible("Zoom out")
  second.press_in(blank, "left")
  expect first.is_visible("Zoom in")
}

test "a move that another tab makes counts as a move" {
  first = open_link_to(three_star_handrail)
  first.click("Keep this layout")
  second = open_tab("/")
  cut_unwatched(first)
  second.press("down")
  expect watch_the_show(first, 3800ms) == ["Test 2 of 2: Square"]
}

test "the switch is remembered for the next visit, and doesn't follow another tab" {
  (first, second) = (open_tab("/"), open_tab("/"))
  first.click("Gloves")
  first.press("left")
  second.hide()
  second.show()
  expect center(second, 1) == "13.9 0" and not second.is_checked("Gloves")
  second.press("left")
  third = open_tab("/")
  expect first.is_checked("Gloves") and third.is_checked("Gloves")
  first.click("Gloves")
  expect third.is_checked("Gloves") and not open_tab("/").is_checked("Gloves")
}

type BenchAct = nudge | undo | cut | escape | change_job

// One tab moves the hex, and the other the square. A tab that's in the rig shows no blank.
test "two tabs never take back each other's moves" {
  set_time_limit(120s)
  first = open_link_to("handrail_0.0.0_0.50.0")
  first.press("right")
  first.click("Keep this layout")
  first.reload()
  first.press("n")
  tabs = [first, open_tab("/")]
  var centers: List<Text> = ["0 0", "0.1 5"], rng = random.new(1)
  for _ in 0..400 {
    nut = rng.below(2)
    tab = tabs[nut]
    match BenchAct.all[rng.below(BenchAct.all.size)] {
      :nudge => tab.press(["left", "right"][rng.below(2)])
      :undo => tab.press("ctrl+z")
      :cut => tab.press("c")
      :escape => tab.press("escape")
      :change_job => {
        for job in [2, 1] { tab.click(job_tab(job)) }
        pick(tab, ["Hex", "Square"][nut])
      }
    }

    if tab.count(blank) == 1 { centers[nut] = center(tab, nut) }
    for it in tabs {
      if it.count(blank) == 1 { expect [center(it, 0), center(it, 1)] == centers }
    }
  }

  first.reload()
  expect [center(first, 0), center(first, 1)] == centers
}

// A link's layout in one tab, and the player's own in another.

test "another tab neither follows a link's layout nor disturbs it" {
  first = trying_a_link()
  second = open_tab("/")
  second.press("left")
  expect center(second, 1) == "13.8 0" and center(first, 1) == "0 3"
  first.press("right")
  expect center(second, 1) == "13.8 0"
  first.click("Back to my layout")
  expect center(first, 1) == "13.8 0"
}

test "looking at a link in another tab doesn't cost a player their own layout" {
  tab = open_tab("/")
  tab.press("left")
  open_link_to(three_star_handrail).close()
  tab.reload()
  expect center(tab, 1) == "13.9 0"
}

test "work on another job in another tab leaves a link's layout and its Undo alone" {
  (first, second) = (open_link_to(three_star_handrail), open_tab("/"))
  first.press("right")
  second.click(job_tab(2))
  second.press("e")
  second.click(job_tab(1))
  expect center(first, 1) == "0.1 3" and first.is_enabled("Undo")
}

// A model of one tab in the first job. It knows a layout by its square's center, in steps.
type Center = (Int, Int)

data Model {
  square: Center,
  is_link: Bool = false,
  undo: List<Center> = [],
  redo: List<Center> = [],
  is_nudging: Bool = false,
}

fn Model.move_to(edit self, square: Center) {
  if square != @square {
    @undo.push(@square)
    @redo.clear()
  }

  @square = square
  @is_nudging = false
}

type LinkAct =
  | nudge
  | spread
  | lay_best
  | undo
  | redo
  | cut
  | link
  | keep
  | go_back
  | reload
  | change_job

// Does one thing in a tab, and to its model. `own` is the player's saved layout.
fn play(act: LinkAct, tab: BrowserTab, edit model: Model, own: Center) {
  match act {
    :nudge => {
      tab.press("left")
      to = (model.square.0 - 1, model.square.1)
      if model.is_nudging { model.square = to } else { model.move_to(to) }
      model.is_nudging = true
    }
    :spread => {
      tab.click("Spread the nuts out")
      model.move_to((140, 0))
    }
    :lay_best => {
      tab.click("Lay it out again")
      model.move_to((0, 30))
    }
    :undo => {
      tab.press("ctrl+z")
      to = model.undo.pop() else return
      model = Model { ..model, square: to, redo: model.redo + [model.square], is_nudging: false }
    }
    :redo => {
      tab.press("ctrl+shift+z")
      to = model.redo.pop() else return
      model = Model { ..model, square: to, undo: model.undo + [model.square], is_nudging: false }
    }
    :cut => {
      for key in ["c", "escape", "escape"] { tab.press(key) }
      pick(tab, "Square")
    }
    :link => {
      tab.visit("/?wrench=handrail_0.0.0_0.50.0")
      model = Model { square: (0, 50), is_link: true }
    }
    :keep => if model.is_link {
      tab.click("Keep this layout")
      model = Model { square: model.square, undo: if model.square == own { [] } else { [own] } }
    }
    :go_back => if model.is_link {
      tab.click("Back to my layout")
      model = Model { square: own }
    }
    :reload => {
      tab.reload()
      model = Model { square: own }
    }
    :change_job => {
      for job in [2, 1] { tab.click(job_tab(job)) }

      // While the tabs have the focus, an arrow key changes the job.
      tab.focus(blank)
      model = Model { square: own }
    }
  }
}

fn drawn(square: Center) -> Text { "{F64(square.0) / 10.0} {F64(square.1) / 10.0}" }

test "whatever two tabs do, the saved layout is the last that was the player's own or was kept" {
  set_time_limit(480s)
  tabs = [open_link_to(three_star_handrail), open_tab("/")]
  cut_and_test(tabs[0])
  tabs[0].reload()

  var own = (140, 0), rng = random.new(1)
  var models = [Model { square: own }, Model { square: own }]
  acts = LinkAct.all[..] + [LinkAct.nudge, :nudge, :undo, :link]
  for _ in 0..500 {
    turn = rng.below(2)
    play(acts[rng.below(acts.size)], tabs[turn], edit models[turn], own)
    if not models[turn].is_link { own = models[turn].square }

    stored = json.decode<Logbook>(tabs[turn].stored(:local, "one-wrench") else "")
    square = stored.draft(:handrail).get(1) else Pose { x: 14_000 }
    expect (square.x / 100, square.y / 100) == own

    for i, tab in tabs {
      if not models[i].is_link and models[i].square != own { models[i] = Model { square: own } }
      expect center(tab, 1) == drawn(models[i].square)
      expect offers_a_choice(tab) == models[i].is_link
      expect tab.is_disabled("Undo") == models[i].undo.is_empty()
      expect tab.is_disabled("Redo") == models[i].redo.is_empty()
    }
  }
}

// Keeping each other's bests.

test "a second tab doesn't erase what the first has earned" {
  (first, second) = (open_tab("/"), open_tab("/"))
  put_square_in_hex(first, 3.0)
  cut_and_test(first)
  second.press("left")
  first.reload()
  expect stars(first, 1) == "3 stars" and stars(second, 1) == "3 stars"
}

test "two tabs that cut at once, one of them in gloves, each keep their best" {
  (first, second) = (open_link_to(three_star_handrail), open_in_gloves("handrail_0.0.0_0.44.0"))
  for tab in each([first, second], [second, first]) { tab.click("Cut and test") }
  wait(10s)
  expect stars(first, 1) == "3 stars" and stars(second, 1) == "2 gloved stars"
  expect both_stars(open_tab("/")) == ["3 stars", "2 gloved stars"]
}

// It would be the smallest there is, but its square spins.
const false_best = `{"bests": {"handrail": {"area": 1, "poses": [{}, {}]}}}`

test "a best that the opening check removed stays removed, though another tab saves it again" {
  tab = opened_with(false_best)
  expect notices(tab).size == 1
  tab.store(:local, "one-wrench", false_best)
  expect stars(tab, 1) == "0 stars" and notices(tab).size == 1
  tab.reload()
  expect stars(tab, 1) == "0 stars" and notices(tab).is_empty()
}

test "a false best from another tab doesn't cost an honest one, cut before it or after" {
  tab = open_link_to(three_star_handrail)
  is_before = each(true, false)
  if is_before { cut_and_test(tab) }
  tab.store(:local, "one-wrench", false_best)
  if not is_before { cut_and_test(tab) }
  for _ in 0..2 {
    tab.reload()
    expect tab.has_text(css(".best"), "Your best is 259.8 mm².")
  }
}

test "a tab that was asleep hears of a spare when it wakes" {
  tab = open_tab("/")
  tab.hide()
  spare = `{"area": 2598, "poses": [{}, {"y": 3000}]}`
  tab.store(:local, "one-wrench-best/handrail/plain/2598", spare, is_heard: false)
  tab.show()
  expect stars(tab, 1) == "3 stars"
}

// Racing. A browser has no lock on its storage, so a tab may save before it hears what another has
// saved.

// Tabs that each have their own copy of the storage, as a browser's processes do. `agreed` is what
// they all had when they last heard from each other.
data Browser { tabs: List<BrowserTab>, agreed: Map<Text, Text> = Map() }

fn contents(tab: BrowserTab) -> Map<Text, Text> {
  Map.of(tab.stored_keys(:local), key => (Text(key), tab.stored(:local, key) else ""))
}

fn overwrite(tab: BrowserTab, wanted: Map<Text, Text>) {
  now = contents(tab)
  for key in Set.of(now.keys() + wanted.keys()) {
    if now.get(key) != wanted.get(key) { tab.store(:local, key, wanted.get(key)) }
  }
}

// Has each tab hear what the others have saved, until none saves any more. Where two have changed
// one key, the later in the list wins.
fn Browser.settle(edit self) {
  for _ in 0..4 {
    changed = @tabs.map(it => contents(it)).filter(it => it != @agreed)
    if changed.is_empty() { return }
    before = copy @agreed
    for own in changed {
      @agreed.retain((key, _) => own.has(key) or not before.has(key))
      for key, text in own {
        if before.get(key) != text { @agreed[key] = text }
      }
    }

    for tab in @tabs { overwrite(tab, @agreed) }
  }

  panic("the tabs go on saving")
}

test "a best stays though a link was opening in another tab, which may have been cutting too" {
  (first, second) = (
    open_tab(link_to(three_star_handrail), browser: "first"),
    open_tab(link_to(three_star_plumbing), browser: "second"),
  )
  cut_and_test(first)
  do_both_cut = each(false, true)
  if do_both_cut { cut_and_test(second) }
  var browser = Browser { tabs: each([first, second], [second, first]) }
  browser.settle()
  for tab in browser.tabs {
    for _ in 0..2 {
      expect stars(tab, 1) == "3 stars"
      expect stars(tab, 5) == if do_both_cut { "3 stars" } else { "0 stars" }
      tab.reload()
    }

    tab.click(job_tab(1))
    expect tab.has_text(css(".best"), "Your best is 259.8 mm².")
  }
}

// The square's place in a link, and the area. Each of these grips, in gloves too.
const wrenches = [(60, 2825), (50, 2726), (49, 2716), (44, 2666)]

type RaceAct = cut | open_link | move | reload

test "whatever tabs do at the same time, each mode's best is the smallest that any has cut" {
  set_time_limit(240s)
  var rng = random.new(each(u64(1), 2, 3, 4, 5, 6))
  var browser = Browser { tabs: ["a", "b", "c"].map(name => open_tab("/", browser: name)) }
  var smallest = Map<Mode, Int>()
  for _ in 0..4 {
    for tab in browser.tabs {
      match [RaceAct.cut, :cut, :cut, :open_link, :move, :reload][rng.below(6)] {
        :cut => {
          ((down, area), is_gloved) = (wrenches[rng.below(wrenches.size)], rng.below(2) == 0)
          tab.visit("/?wrench=handrail_0.0.0_0.{down}.0{if is_gloved { "_gloves" } else { "" }}")
          cut_and_test(tab)
          for mode in Mode.all.filter(it => is_gloved or it == :plain) {
            smallest[mode] = min(area, smallest.get(mode) else area)
          }

          // A page that's left at once never learns that its save was overwritten.
          if rng.below(2) == 0 { tab.reload() } else { tab.click("Back to the bench") }
        }
        :open_link => tab.visit(link_to(three_star_plumbing))
        :move => tab.press_in(blank, "e")
        :reload => tab.reload()
      }
    }

    rng.shuffle(edit browser.tabs)
    browser.settle()
    for tab in browser.tabs {
      tab.click(job_tab(1))
      for _ in Mode.all {
        mode = if tab.is_checked("Gloves") { Mode.gloved } else { Mode.plain }
        expected = smallest.get(mode).map(it => "{words.best(it, mode)} Lay it out again")
        expect tab.texts(css(".best")).first() == expected
        tab.click("Gloves")
      }

      expect notices(tab).is_empty()
    }

    browser.settle()
  }
}
