// What the page does as it opens, and how the player is told of anything that they've lost.
import storage
import widgets/toasts
import ./rules/jobs { Job }
import ./rules/logbook
import ./saved
import ./sharing
import ./spares
import ./words

// What there is to tell of damage. Each field has its own notice.
data News { reset_layouts: List<Job> = [], is_partly_unread: Bool = false, is_afresh: Bool = false }

var last_news = News {}

// This runs before anything is drawn, so a false best never shows.
pub fn open_page() {
  // The text is kept as it was found, since the next two steps may save over it.
  text = saved.logbook_text()
  removed = saved.recheck()

  // The spares come second, or a false best could keep an honest one out.
  saved.restore_spares()

  // If nothing could be read, the text stays where it is until the player saves something.
  news = news_in(text)
  if news != News {} and not news.is_afresh { saved.set_aside(text) }

  // Where a spare has replaced a removed best, the player only hears that something was unread.
  lost = removed.filter(it => saved.book.best(it) is none)
  is_any_replaced = lost != removed
  if words.lost_bests(lost) is some(notice) { tell(notice) }

  sharing.open_link()
  report(News { ..news, is_partly_unread: news.is_partly_unread or is_any_replaced })
}

// Damage may also come while the page is open.
live other_tabs = storage.watch(saved.logbook_key, on.outside_change: look_for_damage())

// A tab that the browser has put to sleep doesn't hear what the others save.
task read_on_waking {
  loop {
    await Window.wait_for(["visibilitychange", "pageshow"])
    saved.read_again()
    look_for_damage()
  }
}

// This has to come after `other_tabs`, or it would save over damage before that had been seen.
task keep_overruling {
  run while saved.has_overruled_best

  saved.overrule_again()
}

fn look_for_damage() { report(news_in(saved.logbook_text())) }

fn news_in(text: Str) -> News {
  damage = logbook.damage_in(text)
  News {
    reset_layouts: damage.layouts,
    is_partly_unread: damage.is_elsewhere,
    is_afresh: damage.is_total and spares.all.is_empty(),
  }
}

// Damage that's found again isn't told of again.
fn report(news: News) {
  if news == @last_news { return }
  @last_news = news
  if news.is_afresh {
    return tell("Your saved progress couldn't be read, so you're starting afresh.")
  }

  if words.lost_layouts(news.reset_layouts) is some(notice) { tell(notice) }
  if news.is_partly_unread {
    tell("Some of what was saved couldn't be read, but the rest was kept.")
  }
}

// The player may not be told again, so this stays until it's dismissed.
fn tell(notice: Str) { toasts.show(notice, kind: :warning, duration: 0s) }
