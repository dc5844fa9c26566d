// One Wrench for Everything: overlay odd nuts to cut the one opening that grips them all.
import widgets/shortcuts
import widgets/tabs
import widgets/toasts
import widgets/tooltips
import ./arrival
import ./bench
import ./board { Board }
import ./commands
import ./draft
import ./help { Help }
import ./outcome { StarRow }
import ./panel { Panel }
import ./rig
import ./rig_view { Caption, TestRig }
import ./rules/jobs { Job }
import ./tools { Tools }

task on_arrival { arrival.open_page() }

view Page() {
  var listener = shortcuts.Listener()

  <div
    class="app dark"
    on.keydown={if @listener.press(event, commands.available) is some(id) { commands.run(id) }}
  >
    <header>
      <h1>"One Wrench " <span>"for Everything"</span></h1>
      <JobTabs/>
      <GlovesSwitch/>
      <Help/>
    </header>
    <main>
      <tabs.Panel id="jobs" class="workshop">
        <div class="stage" class.with-link={draft.is_from_link}>
          if rig.scene is some(scene) and rig.last_cut is some(wrench) {
            <div class="window"><TestRig wrench={wrench} scene={scene} shown={rig.shown}/></div>
            <Caption wrench={wrench} scene={scene}/>
          } else {
            <div class="window"><Board/></div>
            <Tools/>
          }
        </div>
        <Panel/>
      </tabs.Panel>
    </main>
    <toasts.ToastList/>
    <tooltips.Tooltips/>
  </div>
}

view GlovesSwitch() {
  <label class="gloves">
    <input
      type="checkbox"
      role="switch"
      checked={bench.mode == :gloved}
      on.change={rig.switch_to(if checked { :gloved } else { :plain })}
    />
    "Gloves"
  </label>
}

view JobTabs() {
  // The arrows go from tab to tab here, and mustn't nudge a nut as well.
  <nav on.keydown={if event.key.starts_with("Arrow") { event.stop_propagation() }}>
    <tabs.Tabs
      id="jobs"
      aria-label="Jobs"
      items={Job.all}
      selected={bench.job}
      on.select={rig.open_job(value)}
    >
      view label(job) {
        "{Int(job) + 1}" <span class="sr-only">" {job.title}"</span>
        <StarRow stars={rig.stars_to_show(job)} mode={bench.mode}/>
      }
    </tabs.Tabs>
  </nav>
}
