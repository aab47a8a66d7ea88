// Shows the longest possible wait for each change of band.
import fields
import icons { Icon }
import extra/data_table
import ./performance { Replay }
import ./player
import ./rehearsal
import ./ride
import ./score { Band, Score }
import ./status
import ./studio
import ./waits { Worst }

// `longest` is in beats, and is none if there's no route.
data Change { name: Text, from: Band, to: Band, longest: Int? }

Change is fields.Fields

fn changes_in(score: Score) -> List<Change> {
  Band.all.flat_map(from => Band.all.filter(to => to != from).map(to => Change {
    name: "{from.label} to {to.label}",
    from,
    to,
    longest: waits.longest_wait(score, from, to)?.beats,
  }))
}

live changes = changes_in(studio.score)
pub live gaps = @changes.filter(change => change.longest is none)

fn seconds(beats: Int) -> Text {
  "{(F64(beats) * ride.beat_seconds(studio.score.tempo)).to_fixed(1)} s"
}

pub view Report() {
  live columns = [
    data_table.column("name", "Change"),
    data_table.column("longest", "Longest wait"),
    data_table.column("moment", "If the elevator crosses", sortable: false, has_data: false),
    data_table.column(
      "by_beat",
      "Wait from each beat of the loop",
      sortable: false,
      has_data: false,
    ),
    data_table.column("hear", "Worst case", sortable: false, has_data: false),
  ]
  live table = data_table.table(@changes, change => change.name, @columns)

  <div class="report">
    <Verdict/>
    <data_table.Table table={@table} label="Longest waits" class="in-pane">
      view cell(change, field) { <Cell change={change} field={field}/> }
    </data_table.Table>
    <p class="note">
      "A wait runs from the moment that the elevator enters a band until that band's loop begins. "
      "Each row covers the first band's loop, and any link that's already on its way there. "
      "To shorten a wait, mark more exits, or add a shorter or more direct link."
    </p>
  </div>
}

view Verdict() {
  if not @gaps.is_empty() {
    <MissingRoutes/>
  } else if @changes.max_by(change => change.longest else 0)
      is some(Change { name, longest: some(beats), .. }) {
    <p class="verdict">
      "Every band has a route. The longest possible wait is "
      <strong>"{status.beats(beats)}, or {seconds(beats)}"</strong>
      ", from {name}."
    </p>
  }
}

pub view MissingRoutes() {
  if not @gaps.is_empty() {
    <p class="verdict stuck">
      {Band.all.filter_map(from => missing_routes(@gaps, from)).join(" ")}
    </p>
  }
}

fn missing_routes(missing: [Change], from: Band) -> Text? {
  ends = missing.filter(gap => gap.from == from).map(gap => gap.to.label)
  if ends.is_empty() { return none }
  "There's no route from {from.label} to {ends.join(" or ")}."
}

view Cell(change: Change, field: Str) {
  live worst = waits.longest_wait(studio.score, change.from, change.to)

  match (field, @worst) {
    ("name", _) => <span class="change">
      <b class="band-{change.from.name}">{change.from.label}</b>
      " to "
      <b class="band-{change.to.name}">{change.to.label}</b>
    </span>
    ("longest", some(found)) => <span class="longest">
      <strong>{status.beats(found.beats)}</strong>
      " " <small>{seconds(found.beats)}</small>
    </span>
    ("longest", none) => <span class="longest stuck">
      <Icon name={icons.triangle_alert}/>"No route"
    </span>
    ("moment", some(found)) => <span class="moment">{moment(found)}</span>
    ("by_beat", some(_)) => <Bars change={change}/>
    ("hear", some(_)) => <button
      class="small"
      aria-label="Hear {change.name}"
      on.click={hear(change)}
    >
      <Icon name={icons.play}/>
      "Hear it"
    </button>
    else => "—"
  }
}

fn moment(worst: Worst) -> Text {
  match worst.place {
    :in_loop(band, beat) => "As {band.label}'s beat {beat + 1} begins"
    :in_link(link, _) => "As {link.name} begins"
  }
}

fn hear(change: Change) {
  altitudes = rehearsal.worst_trip(studio.score, change.from, change.to)
    else panic("only a change that has a route can be heard")
  player.replay(Replay { name: "the worst case of {change.name}", altitudes })
}

// All the rows share one scale.
view Bars(change: Change) {
  live by_beat = waits.waits_by_beat(studio.score, change.from, change.to)
  live tallest = @changes.filter_map(other => other.longest).max() else 1
  live all_waits = "From each beat in turn: {@by_beat.map(wait => "{wait}").join(", ")} beats"

  <span class="bars band-{change.from.name}">
    <span class="heights" role="img" tabindex="0" aria-label={@all_waits} data-tip={@all_waits}>
      for beat, wait in @by_beat key beat {
        <i
          style.height="{wait * 100 / @tallest}%"
          data-tip="From beat {beat + 1}: {status.beats(wait)}"
        ></i>
      }
    </span>
    <small>"{@by_beat.min() else 0} to {@by_beat.max() else 0}"</small>
  </span>
}
