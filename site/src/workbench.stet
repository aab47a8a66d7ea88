// The tabs below the timeline.
import widgets/tabs
import ./editor { Editor }
import ./library
import ./trips { Trips }

table Bench | label: Str {
  writing   | "Score"
  replaying | "Trips"
}

pub view Workbench() {
  var bench = Bench.writing

  <div class="work">
    <tabs.Tabs
      id="bench"
      aria-label="Workbench"
      items={Bench.all}
      selected={@bench}
      on.select={@bench = value}
    >
      view label(tab) {
        {tab.label}
        if tab == :replaying {
          <span class="badge" aria-hidden="true">{library.trips.size}</span>
        }
      }
    </tabs.Tabs>
    <tabs.Panel id="bench">
      match @bench {
        :writing => <Editor/>
        :replaying => <Trips/>
      }
    </tabs.Panel>
  </div>
}
