// The rules and the keys.
import icons { Icon }
import widgets/dialog
import widgets/shortcuts
import ./commands

pub view Help() {
  var is_open = false

  <button class="ghost" on.click={@is_open = true}>
    <Icon name={icons.circle_question_mark}/>
    "How to play"
  </button>
  if @is_open {
    <dialog.Dialog class="help" aria-label="How to play" on.close={@is_open = false}>
      <header>
        <h2>"One wrench for everything"</h2>
        <button class="primary" on.click={@is_open = false}>"Got it"</button>
      </header>
      <div class="sides">
        <Rules/>
        <section class="wide-only">
          <h3>"Keys"</h3>
          <shortcuts.Sheet commands={commands.listed}/>
          <p class="muted">"With Shift, a nudge or a turn goes ten times as far."</p>
        </section>
      </div>
    </dialog.Dialog>
  }
}

view Rules() {
  <section>
    <p>"You can take only one wrench outside, and no two nuts on this station are alike."</p>
    <ol>
      <li>
        <strong>"Overlap the outlines. "</strong>
        "Drag them, and turn them by the knob or the wheel. To reach a buried nut, pick it from the list."
      </li>
      <li>
        <strong>"Cut. "</strong>
        "Everything inside any outline is cut out. It has to make one hole, with no island of metal."
      </li>
      <li>
        <strong>"Test. "</strong>
        "Each nut is twisted about its own center. Without gloves, it's gripped if it meets metal within the job's play, both ways. "
        "When you cut again, the show passes over any gripped nut that you haven't moved and that's still gripped, unless that leaves none to show."
      </li>
    </ol>
    <p>
      "Grip every nut for one star. The smaller the opening, the more you earn, but a big nut can erase the corners that held a little one."
    </p>
    <p>
      <strong>"Gloves "</strong>
      "make a harder test, with its own stars (✦), since the wrench wobbles. A nut that would be gripped slips instead if, at either end of its play, a shift within the job's wobble clears it of all metal. A wrench that grips in gloves earns plain stars too."
    </p>
    <p>
      "In gloves, when dots show that the selected nut bites both ways, the bench says whether it would slip, and a solid red outline shows where to."
    </p>
  </section>
}
