// The foot of the job's card: the button that cuts, and then how the wrench did.
import icons { Icon }
import ./bench
import ./rig
import ./rules/jobs { Mode }
import ./rules/wrench { Stars }
import ./saved
import ./words

pub view Outcome() {
  <div class="outcome" role="status">
    if rig.is_playing {
      <p class="advice">"Each nut gets one test."</p>
    } else if rig.is_open and rig.last_cut is some(wrench) {
      if wrench.stars() > 0 {
        <p class="award">
          <StarRow stars={wrench.stars()} mode={wrench.mode}/>
          if rig.is_new_best { <span class="badge">"Your best yet"</span> }
        </p>
      }
      <h3 class.failed={wrench.stars() == 0}>{words.headline(wrench)}</h3>
      <p class="advice">{words.advice(wrench)}</p>
      if wrench.stars() > 0 and words.farewell(saved.book, wrench.mode) is some(text) {
        <p class="farewell">{text}</p>
      }
    } else if bench.opening.flaw() is some(flaw) {
      <p class="advice flaw">{words.flaw(flaw)}</p>
    } else {
      <p class="advice">"That's one hole, ready to cut."</p>
    }
  </div>
  <div class="choices">
    if rig.is_playing {
      <button autofocus on.click={rig.finish()}>"Skip to the verdicts"</button>
    } else if rig.is_open {
      <NextSteps is_done={(rig.last_cut?.stars() else 0) > 0}/>
    } else {
      <button class="primary" disabled={not rig.can_cut} on.click={rig.cut()}>
        <Icon name={icons.zap}/>
        "Cut and test"
      </button>
    }
  </div>
}

view NextSteps(is_done: Bool) {
  live next = if is_done { bench.job.next() } else { none }

  <button autofocus={@next is none} class.primary={@next is none} on.click={rig.back_to_bench()}>
    "Back to the bench"
  </button>
  if @next is some(job) {
    <button autofocus class="primary" on.click={rig.open_job(job)}>"Next job"</button>
  }
}

pub view StarRow(stars: Stars, mode: Mode) {
  <span
    class="stars"
    class.gloved={mode == :gloved}
    role="img"
    aria-label={words.stars(stars, mode)}
  >
    for i in 0..3 {
      if i < stars {
        <span class="earned">{words.star_sign(mode)}</span>
      } else {
        <span>{words.hollow_star_sign(mode)}</span>
      }
    }
  </span>
}
