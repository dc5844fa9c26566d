// One Wrench for Everything: overlay odd nuts to cut the one opening that grips them all.
import widgets/tabs
import ./bench
import ./board { Board }
import ./panel { Panel }
import ./rules/jobs { Job }

view Page() {
  <div class="app dark">
    <header>
      <h1>"One Wrench " <span>"for Everything"</span></h1>
      <JobTabs/>
    </header>
    <main>
      <tabs.Panel id="jobs" class="workshop">
        <div class="stage"><Board/></div>
        <Panel/>
      </tabs.Panel>
    </main>
  </div>
}

view JobTabs() {
  <nav>
    <tabs.Tabs
      id="jobs"
      aria-label="Jobs"
      items={Job.all}
      selected={bench.job}
      on.select={bench.open(value)}
    >
      view label(job) {
        "{Int(job) + 1}" <span class="sr-only">" {job.title}"</span>
      }
    </tabs.Tabs>
  </nav>
}
