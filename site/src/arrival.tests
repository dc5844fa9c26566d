import json { Json }
import random
import sim { always }
import test_tabs { css, open_blank_tab, open_tab, wait }
import ./layouts { three_star_handrail }
import ./links { Shared }
import ./player {
  both_stars, center, cut_and_test, job_tab, link_to, notices, open_link_to, opened_with, stars,
}
import ./rules/jobs { Mode, best_poses, marks }
import ./rules/wrench

with test_tabs

// A logbook's text, from each best's layout as a link gives it, and its area.
fn with_bests(bests: [(Str, Int)]) -> Text {
  entries = bests.map(((link, area)) => {
    shared = links.read(link) else panic("not a link: {link}")
    name = if shared.mode == :gloved { "{shared.job.name} in gloves" } else { shared.job.name }
    "\"{name}\": {json.fill(`{"area": ?, "poses": ?}`, area, shared.poses)}"
  })

  "\{\"bests\": \{{entries.join(", ")}}}"
}

const loose_antenna = "antenna_9.-10.243_11.23.191_-3.14.124_6.12.150_-10.23.167"

test "a best that no longer grips is removed, with a notice that doesn't come back" {
  tab = opened_with(with_bests([(three_star_handrail, 2598), (loose_antenna, 2869)]))
  expect stars(tab, 1) == "3 stars" and stars(tab, 6) == "0 stars"
  expect notices(tab) == ["Your best for Antenna no longer passes the test, so it was removed."]
  expect tab.has_text(css(".best"), "Your best is 259.8 mm².")
  tab.reload()
  expect notices(tab).is_empty() and stars(tab, 1) == "3 stars" and stars(tab, 6) == "0 stars"
  tab.click(job_tab(6))
  expect tab.count(css(".best")) == 0
}

test "a best whose area is wrong is measured again without a word, and can then be beaten" {
  tab = opened_with(with_bests([("handrail_0.0.0_0.50.0", 0)]))
  expect tab.has_text(css(".best"), "Your best is 272.6 mm².")
  expect stars(tab, 1) == "2 stars" and notices(tab).is_empty()
  tab.visit(link_to(three_star_handrail))
  cut_and_test(tab)
  expect tab.is_visible("Your best yet") and stars(tab, 1) == "3 stars"
}

test "a best that has a place for the hex alone is removed" {
  tab = opened_with(`{"bests": {"handrail": {"area": 0, "poses": [{}]}}}`)
  expect stars(tab, 1) == "0 stars" and tab.count(css(".best")) == 0
  expect notices(tab) == ["Your best for Handrail no longer passes the test, so it was removed."]
}

test "a false best is never drawn, even for a moment" {
  tab = open_blank_tab()
  tab.store(:local, "one-wrench", with_bests([("handrail_0.0.0_0.0.0", 0)]))
  always(
    () => tab.count(css(".earned, .best")) == 0,
    () => {
      tab.visit(each("/", link_to(three_star_handrail)))
      wait(1s)
    },
  )
}

test "one notice names all the jobs that lost a best, and waits to be read" {
  tab = opened_with(
    `{"bests": {"antenna": null, "handrail": {"area": 5}, "airlock": {"poses": 7}}}`
  )
  wait(1h)
  expect notices(tab) == [
    "Your bests for Handrail, Airlock and Antenna no longer pass the test, so they were removed.",
  ]
}

test "a best that's in separate holes is removed, though each nut is gripped in its own" {
  tab = opened_with(with_bests([("handrail_-110.0.0_140.0.47", 3578)]))
  expect stars(tab, 1) == "0 stars" and notices(tab).size == 1
}

const slipping = `{"area": 2598, "poses": [{}, {"y": 3000}]}`

test "a gloved best that only passes the plain test is removed, and the plain one stays" {
  tab = opened_with("\{\"bests\": \{\"handrail\": {slipping}, \"handrail in gloves\": {slipping}}}")
  expect stars(tab, 1) == "3 stars"
  expect notices(tab)
    == ["Your best for Handrail in gloves no longer passes the test, so it was removed."]
  tab.reload()
  expect notices(tab).is_empty() and stars(tab, 1) == "3 stars"
  tab.click("Gloves")
  expect stars(tab, 1) == "0 gloved stars" and tab.count(css(".best")) == 0
}

test "the one notice says which of the lost bests were gloved" {
  tab = opened_with(`{"bests": {"handrail": null, "antenna": 5, "antenna in gloves": {"area": 5}}}`)
  expect notices(tab) == [
    "Your bests for Antenna in gloves, Handrail and Antenna no longer pass the test, so they were removed.",
  ]
}

test "sixteen honest bests are kept just as they were stored" {
  set_time_limit(120s)
  shared = Job.all.flat_map(job => Mode.all.map(mode => links.write(Shared {
    job,
    poses: best_poses(job, mode: mode),
    mode,
  })))

  tab = opened_with(with_bests(shared.map(link => (link[..], 0))))
  stored = tab.stored(:local, "one-wrench")

  // With nothing to put right, nothing is saved, so even a full browser has nothing to say.
  tab.set_storage_full(true)
  tab.reload()
  expect tab.count(css("nav .earned")) == 24 and notices(tab).is_empty()
  expect tab.stored(:local, "one-wrench") == stored
  expect not tab.is_visible("Your changes couldn't be saved on this device.")
  tab.click("Gloves")
  expect tab.count(css("nav .gloved .earned")) == 24
}

test "a false best doesn't show even if its removal can't be saved" {
  tab = open_blank_tab()
  tab.store(:local, "one-wrench", with_bests([(loose_antenna, 2869)]))
  tab.set_storage_full(true)
  tab.visit("/")
  expect stars(tab, 6) == "0 stars" and notices(tab).size == 1
}

const unreadable = "Your saved progress couldn't be read, so you're starting afresh."

test "a player is told if their logbook can't be read, and starts on the first job" {
  tab = opened_with(
    each(
      "nonsense",
      "",
      "null",
      `{"last_job": "antenna", "bests": {"handr`,
      `{"drafts": 5}`,
      `{"bests":{"handrail":{"area":25`,
    )
  )
  expect notices(tab) == [unreadable]
  expect tab.texts(css("h2")) == ["Handrail"] and tab.count(css(".earned")) == 0
}

// Opening another job saves, which replaces the text that couldn't be read.
test "they're told if they arrive by a link to another job too, and not once they've started afresh" {
  tab = opened_with("nonsense", address: "/?wrench=airlock_0.0.0_6.8.0_0.0.0")
  expect notices(tab) == [unreadable]
  tab.reload()
  expect notices(tab).is_empty() and tab.stored(:local, "one-wrench.unread") == "nonsense"
}

test "they're told if it can no longer be read while the page is open" {
  tab = open_tab("/")
  tab.press("left")
  tab.store(:local, "one-wrench", "nonsense")
  expect notices(tab) == [unreadable]
}

test "a new player is told nothing" {
  tab = open_tab("/")
  expect notices(tab).is_empty()
  tab.reload()
  expect notices(tab).is_empty() and tab.stored(:local, "one-wrench") is none
}

const partly_unreadable = "Some of what was saved couldn't be read, but the rest was kept."

test "a damaged layout costs only itself, with a notice that doesn't come back" {
  tab = opened_with(
    `{"last_job":"antenna","drafts":{"antenna":[{"x":99999999999}],"handrail":[{},{"y":7000}]},"bests":{"handrail":{"area":2598,"poses":[{},{"y":3000}]},"handrail in gloves":{"area":2666,"poses":[{},{"y":4400}]},"airlock":{"area":1,"poses":[]}}}`
  )
  wait(1h)
  expect notices(tab).sorted() == [
    "Your best for Airlock no longer passes the test, so it was removed.",
    "Your saved layout for Antenna couldn't be read, so it was reset.",
  ]

  if each(false, true) {
    tab.reload()
    expect notices(tab).is_empty()
  }

  newcomer = open_tab("/", browser: "new")
  newcomer.click(job_tab(6))
  expect tab.texts(css("h2")) == ["Antenna"]
  for nut in 0..5 { expect center(tab, nut) == center(newcomer, nut) }
  tab.click(job_tab(1))
  expect stars(tab, 1) == "3 stars" and center(tab, 1) == "0 7"
  tab.click("Gloves")
  expect stars(tab, 1) == "2 gloved stars"
}

test "damage elsewhere costs no best, and the player is told once" {
  best = `"bests":{"handrail":{"area":2598,"poses":[{},{"y":3000}]}`
  damaged = each(`{"last_job":7,"drafts":"x",` + best + "}}", "\{" + best + `,"ante`)
  tab = opened_with(damaged)
  expect tab.stored(:local, "one-wrench.unread") == damaged
  expect tab.texts(css("h2")) == ["Handrail"] and stars(tab, 1) == "3 stars"
  expect notices(tab) == [partly_unreadable]
  tab.reload()
  expect stars(tab, 1) == "3 stars" and notices(tab).is_empty()
}

test "one notice names all the jobs that lost a layout, even with nothing else saved" {
  tab = opened_with(
    `{"drafts": {"antenna": 5, "handrail": [{"degrees": 394}], "airlock": null}}`,
    address: each("/", "/?wrench=coolant_pump_0.0.0_0.50.0_0.50.90_74.-74.0"),
  )
  expect notices(tab) == [
    "Your saved layouts for Handrail, Airlock and Antenna couldn't be read, so they were reset.",
  ]
  tab.reload()
  expect notices(tab).is_empty()
}

test "they're told of damage that comes while the page is open, and keep the rest" {
  tab = open_tab("/")
  tab.store(
    :local,
    "one-wrench",
    `{"drafts":{"antenna":[7]},"bests":{"handrail":{"area":2598,"poses":[{},{"y":3000}]}}}`,
  )
  expect notices(tab) == ["Your saved layout for Antenna couldn't be read, so it was reset."]
  tab.press("left")
  expect notices(tab).size == 1
  tab.reload()
  expect stars(tab, 1) == "3 stars" and notices(tab).is_empty()
}

test "they're told of damage that comes along with a best that was removed before" {
  tab = opened_with(`{"bests":{"handrail":null}}`)
  tab.click("Dismiss")
  tab.store(:local, "one-wrench", `{"drafts":{"antenna":[7]},"bests":{"handrail":null}}`)
  wait(1s)
  expect notices(tab) == ["Your saved layout for Antenna couldn't be read, so it was reset."]
  expect stars(tab, 1) == "0 stars"
}

test "a best's spare outlasts any damage to the logbook, and the player is told once" {
  tab = open_link_to(three_star_handrail)
  cut_and_test(tab)
  tab.store(:local, "one-wrench", each("nonsense", `{"bests": {"handrail": null}}`))
  tab.reload()
  expect stars(tab, 1) == "3 stars" and notices(tab) == [partly_unreadable]
  tab.reload()
  expect stars(tab, 1) == "3 stars" and notices(tab).is_empty()
}

test "a damaged logbook's bests show even if it can't be saved again" {
  tab = open_blank_tab()
  tab.store(
    :local,
    "one-wrench",
    `{"drafts":7,"bests":{"handrail":{"area":2598,"poses":[{},{"y":3000}]}}}`,
  )
  tab.set_storage_full(true)
  tab.visit("/")
  expect stars(tab, 1) == "3 stars" and notices(tab) == [partly_unreadable]
}

test "a logbook that's cut short in a best keeps all that came before, and the player is told once" {
  tab = opened_with(
    `{"last_job":"airlock","drafts":{"handrail":[{},{"y":7000}]},"bests":{"handrail":{"area":"x","poses":[{},{"y":3000}]},"handrail in gloves":{"area":2666,"poses":[{},{"y":44`
  )
  expect notices(tab).sorted() == [
    partly_unreadable,
    "Your best for Handrail in gloves no longer passes the test, so it was removed.",
  ]

  if each(false, true) {
    tab.reload()
    expect notices(tab).is_empty()
  }

  expect tab.texts(css("h2")) == ["Airlock"]
  tab.click(job_tab(1))
  expect center(tab, 1) == "0 7" and both_stars(tab) == ["3 stars", "0 gloved stars"]
}

test "damage that's still there isn't told of again when the tab wakes" {
  tab = opened_with("nonsense")
  tab.click("Dismiss")
  tab.hide()
  tab.show()
  wait(1s)
  expect notices(tab).is_empty() and tab.stored(:local, "one-wrench") == "nonsense"
}

// These can hold what a logbook can't, as one that was edited by hand might.
data Place is Json { x: Int, y: Int, degrees: Int }
data Stored is Json { area: Int, poses: List<Place> }

type Damage = intact | jostled | too_few | too_many | out_of_room | off_the_blank | overturned

fn damaged(job: Job, mode: Mode, damage: Damage, edit rng: random.Rng) -> List<Place> {
  var places =
    best_poses(job, mode: mode).map(it => Place { x: it.x, y: it.y, degrees: it.degrees })
  i = rng.below(places.size)
  match damage {
    :intact => {}
    :jostled => places[i].degrees = (places[i].degrees + 1 + rng.below(5)) % 360
    :too_few => places.truncate(i)
    :too_many => places.push(places[i])
    :out_of_room => for edit it in places {
      it.x += if job.has_shaft() { 1000 } else { 12_000 }
    }
    :off_the_blank => places[i].y = 21_100
    :overturned => places[i].degrees += 360
  }

  places
}

// Lays the places out as a player would, and cuts them. This is none unless that earns a star.
fn cut_again(job: Job, mode: Mode, places: [Place]) -> wrench.Wrench? {
  var layout = job.first_layout()
  for i, it in places[..min(places.size, job.nuts().size)] { layout.put(i, it.x, it.y, it.degrees) }
  reached = layout.poses().map(it => Place { x: it.x, y: it.y, degrees: it.degrees })
  if reached != places { return none }
  made = try wrench.cut(job, mode, layout)
  if made.stars() > 0 { made } else { none }
}

test "whatever is stored as each job's best, the page opens with just what that earns" {
  set_time_limit(480s)
  var rng = random.new(1)
  for round in 0..2 * Damage.all.size {
    var bests = Map<Text, Stored>()
    for i, job in Job.all {
      bests[job.name] = Stored {
        area: [-1, 0, Int(marks(job, :plain).par), Int(marks(job, :plain).good), 9000][rng.below(
          5
        )],
        poses: damaged(job, :plain, Damage.all[(round + i) % Damage.all.size], edit rng),
      }
    }

    draft = `"drafts":{"handrail":[{"x":0,"y":0,"degrees":0},{"x":0,"y":21000,"degrees":5}]}`
    tab = opened_with("\{{draft},\"bests\":{json.encode(bests)}}")
    expect (tab.stored(:local, "one-wrench") else "").contains(draft)

    told = notices(tab)
    expect told.size == 1
    for i, job in Job.all {
      earned = cut_again(job, :plain, bests[job.name].poses)
      tab.click(job_tab(i + 1))
      expect stars(tab, i + 1) == (earned?.stars() else 0).with_noun("star", "stars")
      expect told[0].contains(job.title) == (earned is none)
      expect tab.count(css(".best")) == if earned is none { 0 } else { 1 }
      if earned is some(made) {
        expect tab.has_text(css(".best"), "Your best is {words.area(made.opening.area())}.")
      }
    }

    tab.reload()
    expect notices(tab).is_empty()
    tab.close()
  }
}

// The two kinds are damaged out of step, and a gloved best may hold the best plain layout.
test "whatever is stored as a job's two bests, each keeps just what it earns by its own test" {
  set_time_limit(480s)
  var rng = random.new(2), outcomes = Set<(Bool, Bool)>()
  for _ in 0..4 {
    var bests = Map<Text, Stored>()
    for job in Job.all {
      for name in [job.name, "{job.name} in gloves"] {
        damage = if rng.below(2) == 0 {
          Damage.intact
        } else {
          Damage.all[rng.below(Damage.all.size)]
        }

        bests[name] = Stored {
          area: [-1, 0, 9000][rng.below(3)],
          poses: damaged(job, Mode.all[min(rng.below(3), 1)], damage, edit rng),
        }
      }
    }

    tab = opened_with("\{\"bests\":{json.encode(bests)}}")
    [told] = notices(tab) else panic("there's one notice")
    for i, job in Job.all {
      tab.click(job_tab(i + 1))
      plain = cut_again(job, :plain, bests[job.name].poses)
      gloved = cut_again(job, :gloved, bests["{job.name} in gloves"].poses)
      _ = outcomes.add((plain is none, gloved is none))
      expect told.contains("{job.title} in gloves") == (gloved is none)
      expect told.replace("{job.title} in gloves", "").contains(job.title) == (plain is none)
      for (mode, earned) in [(Mode.plain, plain), (Mode.gloved, gloved)] {
        expect stars(tab, i + 1) == words.stars(earned?.stars() else 0, mode)
        expect tab.count(css(".best")) == if earned is none { 0 } else { 1 }
        if earned is some(made) {
          expect tab.has_text(css(".best"), words.area(made.opening.area()))
        }

        tab.click("Gloves")
      }
    }

    tab.close()
  }

  expect outcomes.size == 4
}
