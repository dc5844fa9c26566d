// Taking a wrench away, as a link or a drawing, and opening a link that someone has sent.
import browser
import icons { Icon }
import markup
import router
import widgets/toasts
import ./bench
import ./links { Shared }
import ./paths
import ./rig
import ./rules/wrench { Wrench }

pub view Keepsakes(wrench: Wrench) {
  <div class="row keepsakes">
    <button class="ghost small" on.click={copy_link()}>
      <Icon name={icons.link}/>"Copy a link"
    </button>
    <button class="ghost small" on.click={download(wrench)}>
      <Icon name={icons.download}/>
      "Save the drawing"
    </button>
  </div>
}

// Either button goes away once it's pressed, so the focus moves to the blank.
pub view LinkChoice() {
  <div class="from-link">
    <p role="status">"This layout is from a link, and isn't saved."</p>
    <button
      class="small"
      on.click={
        bench.act(:keep_link)
        Window.focus("board")
      }
    >
      "Keep this layout"
    </button>
    <button
      class="small"
      on.click={
        bench.act(:take_up_saved)
        Window.focus("board")
      }
    >
      "Back to my layout"
    </button>
  </div>
}

action copy_link() {
  skip if running

  text = links.write(Shared { job: bench.job, poses: bench.layout.poses(), mode: bench.mode })
  if await Clipboard.write("{window.origin}/?wrench={text}") {
    toasts.show("The link is copied.", kind: :success)
  } else {
    toasts.show("This browser wouldn't copy the link.", kind: :error)
  }
}

// The drawing is life size, so it can go to a laser cutter.
fn download(wrench: Wrench) {
  drawing: Html = """
    <svg xmlns="http://www.w3.org/2000/svg" width="180mm" height="54mm" viewBox="-27 -27 180 54">
    <path d="{paths.blank}{paths.hole(wrench.opening)}" fill="#8795ab" fill-rule="evenodd"/>
    </svg>
    """

  Files.download(File([drawing.text()], "wrench-{wrench.job.name}.svg"))
}

// The link is taken out of the address, so that a reload puts its layout away.
pub fn open_link() {
  text = router.query("wrench") else return
  if links.read(text) is some(shared) {
    rig.open_job(shared.job)
    rig.switch_to(shared.mode)
    bench.act(:try_link(shared.poses))
  } else {
    toasts.show("That link doesn't describe a wrench.", kind: :error)
  }

  router.replace("/")
}
