// The job's card: its briefing, its list of nuts, and the size of the opening.
import ./bench
import ./draft
import ./outcome { Outcome }
import ./paths
import ./rig
import ./rules/jobs { Job, Mode }
import ./rules/opening { Area }
import ./saved
import ./sharing { Keepsakes, LinkChoice }
import ./words

pub view Panel() {
  <aside class="panel" aria-label="Job">
    <header>
      <p class="eyebrow">"Job {Int(bench.job) + 1} of {Job.all.size}"</p>
      if bench.mode == :gloved {
        <p class="wobble">"Wobble {words.round_figure(bench.job.wobble)} mm"</p>
      }
      <h2>{bench.job.title}</h2>
      <p class="play">"Play ±{words.round_figure(bench.job.play)}°"</p>
      <p class="briefing">{jobs.briefing(bench.job)}</p>
    </header>
    <NutList/>
    if rig.is_open {
      <p class="legend">
        "Marks show where the selected nut met metal, "
        <span class="ring">"clockwise"</span>
        " and "
        <span class="dot">"counterclockwise"</span>
        ". A red one came after the play."
        if bench.mode == :gloved { " In gloves, a nut with two green ones can still slip." }
      </p>
    } else {
      <p class="legend">
        "Dots show where the selected nut would bite, "
        <span class="clockwise">"clockwise"</span>
        " and "
        <span class="counterclockwise">"counterclockwise"</span>
        if bench.mode == :gloved {
          ". With both, it's gripped unless it would slip. A solid red outline shows "
          <span class="slip">"where it would slip to"</span>
          "."
        } else {
          ". With both, it's gripped."
        }
      </p>
    }
    <footer>
      if not rig.is_open and draft.is_from_link { <LinkChoice/> }
      <Gauge job={bench.job} mode={bench.mode} area={bench.opening.area()}/>
      if not rig.is_open and saved.book.best(bench.challenge) is some(best) {
        <p class="best">
          {words.best(best.area, bench.mode)}
          <button class="link" on.click={bench.act(:arrange(best.poses))}>
            "Lay it out again"
          </button>
        </p>
      }
      <Outcome/>
      if rig.scene == :over and rig.last_cut is some(wrench) and wrench.stars() > 0 {
        <Keepsakes wrench={wrench}/>
      }
    </footer>
  </aside>
}

view NutList() {
  <ul class="nuts" aria-label="Nuts">
    for i, placed in bench.layout.placed key i {
      <li class="nut-{i}">
        <button
          class="plain"
          aria-pressed={i == bench.selected}
          disabled={rig.is_playing}
          on.click={bench.act(:select(i))}
        >
          <svg viewBox="-13 -13 26 26" aria-hidden="true">
            <path d={paths.upright(placed.nut)}/>
          </svg>
          <span class="name">{placed.nut.name}</span>
          if (rig.scene else :over).has_verdict(i, rig.shown)
              and rig.last_cut?.trials.get(i) is some(trial) {
            <span
              class="verdict"
              class.gripped={trial.verdict == :gripped}
              class.past={not rig.is_open}
            >
              if not rig.is_open { "Last cut: " }
              {words.verdict(trial.verdict)}
            </span>
          }
        </button>
      </li>
    }
  </ul>
}

// The bar runs from well under the third star's mark to well over the second's.
view Gauge(job: Job, mode: Mode, area: Area) {
  live marks = jobs.marks(job, mode)
  live percent =
    (30.0 + 35.0 * F64(area - @marks.par) / F64(@marks.good - @marks.par)).clamp(0.0, 100.0)

  <div class="gauge" class.gloved={mode == :gloved}>
    <p>"Opening" <strong class="area">{words.area(area)}</strong></p>
    <div class="bar"><div class="needle" style.left="{@percent.round_to(1)}%"></div></div>
    <p class="marks">
      <span>"{words.star_sign(mode).repeat(3)} {words.round_figure(@marks.par)}"</span>
      <span>"{words.star_sign(mode).repeat(2)} {words.round_figure(@marks.good)}"</span>
    </p>
  </div>
}
