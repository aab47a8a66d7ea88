// The tabs below the timeline.
import widgets/tabs
import ./editor { Editor }
import ./export_tab { ExportTab }
import ./exporter
import ./library
import ./report { Report }
import ./studio
import ./trips { Trips }

table Bench | label: Str {
  writing   | "Score"
  checking  | "Waits"
  replaying | "Trips"
  exporting | "Export"
}

pub view Workbench() {
  var bench = Bench.writing

  <div class="work">
    <Warning key={@bench} applies={studio.is_unreadable}>
      "The score that was saved here couldn't be read, so this is the example."
    </Warning>
    <Warning key={@bench} applies={library.is_unreadable}>
      "The trips that were saved here couldn't be read, so these are the examples."
    </Warning>
    <tabs.Tabs
      id="bench"
      aria-label="Workbench"
      items={Bench.all}
      selected={@bench}
      on.select={@bench = value}
    >
      view label(tab) {
        {tab.label}
        if tab == :checking and not report.gaps.is_empty() {
          <span class="badge danger">"{report.gaps.size} with no route"</span>
        }
        if tab == :replaying {
          <span class="badge trip-count" aria-hidden="true">{library.trips.size}</span>
        }
        if tab == :exporting and exporter.download.running {
          <span class="badge" aria-hidden="true">
            "{exporter.clips_done}/{exporter.clip_count}"
          </span>
        }
      }
    </tabs.Tabs>
    <tabs.Panel id="bench">
      match @bench {
        :writing => <Editor/>
        :checking => <Report/>
        :replaying => <Trips/>
        :exporting => <ExportTab/>
      }
    </tabs.Panel>
  </div>
}

// A warning that ends leaves its room empty until another tab is chosen, or the grid would jump.
view Warning(applies: Bool, children: view()) {
  var has_applied = false

  task keep_room {
    run while applies

    @has_applied = true
  }

  if applies or @has_applied {
    <p class="alert warning" class.ended={not applies} role="alert">children()</p>
  }
}
