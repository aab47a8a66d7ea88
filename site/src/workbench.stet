// The tabs below the timeline.
import widgets/tabs
import ./editor { Editor }
import ./library
import ./report { Report }
import ./trips { Trips }

table Bench | label: Str {
  writing   | "Score"
  checking  | "Waits"
  replaying | "Trips"
}

pub view Workbench() {
  var bench = Bench.writing

  <div class="work">
    <tabs.Tabs
      id="bench"
      aria-label="Workbench"
      items={Bench.all}
      selected={@bench}
      on.select={@bench = value}
    >
      view label(tab) {
        {tab.label}
        if tab == :checking and not report.gaps.is_empty() {
          <span class="badge danger">"{report.gaps.size} with no route"</span>
        }
        if tab == :replaying {
          <span class="badge" aria-hidden="true">{library.trips.size}</span>
        }
      }
    </tabs.Tabs>
    <tabs.Panel id="bench">
      match @bench {
        :writing => <Editor/>
        :checking => <Report/>
        :replaying => <Trips/>
      }
    </tabs.Panel>
  </div>
}
