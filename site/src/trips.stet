// Lists the saved trips, and compares how each went then with how it would go now.
import icons { Icon }
import ./chart { CancelMarks, Chart, ElevatorLine, Legend, MusicLine }
import ./journey
import ./library
import ./name_field { NameField }
import ./player
import ./ride
import ./studio
import ./trip { Outcome, Trip }
import ./trip_sound

pub view Trips() {
  <div class="trips">
    if library.trips.is_empty() {
      <p class="empty">"There are no trips yet. Press Record a trip, and drive the elevator."</p>
    } else {
      <div class="intro">
        <p>
          "A trip keeps only the elevator's moves, so it replays against the score as it is now."
        </p>
        <Legend><span><i class="key-recorded"></i>"Music as recorded"</span></Legend>
      </div>
    }
    for saved in library.trips { <TripCard saved={saved}/> }
  </div>
}

view TripCard(saved: Trip) {
  live frames = journey.follow(studio.score, saved.altitudes)
  live now = trip.outcome_of(@frames)
  live span = saved.altitudes.size - 1
  live is_replaying = player.program is :replaying(replay) and replay.id == saved.id

  <article aria-label={saved.name}>
    <header>
      <NameField
        aria-label="Name of {saved.name}"
        maxlength={trip.max_name_length}
        name={saved.name}
        on.rename={library.rename(saved.id, value)}
      />
      <span class="length">{trip.clock_text(@span)}</span>
      <button
        class="small"
        aria-label="Replay {saved.name}"
        on.click={player.replay(player.replay_of(saved))}
      >
        <Icon name={icons.play}/>
        "Replay"
      </button>
      <button
        class="small"
        aria-label="Download {saved.name} as sound"
        aria-busy={trip_sound.download.running_for(saved.id)}
        on.click={trip_sound.download(saved.id)}
      >
        <Icon name={icons.download}/>
        "WAV"
      </button>
      <button
        class="ghost icon small"
        aria-label="Delete {saved.name}"
        data-tip="Delete"
        on.click={library.delete(saved)}
      >
        <Icon name={icons.trash_2}/>
      </button>
    </header>
    <Chart label="The elevator and the music on {saved.name}">
      <MusicLine stretches={saved.recorded.stretches} span={@span} is_faded={true}/>
      <MusicLine stretches={@now.stretches} span={@span}/>
      <ElevatorLine frames={@frames} span={@span}/>
      <CancelMarks frames={@frames} span={@span}/>
      if @is_replaying {
        <div
          class="playhead"
          style.left="{F64(player.journey.frame.tick) * 100.0 / F64(@span)}%"
        ></div>
      }
    </Chart>
    <dl>
      <Figure label="Longest wait" now={wait_text(@now)} recorded={wait_text(saved.recorded)}/>
      <Figure label="Links played" now="{@now.links}" recorded="{saved.recorded.links}"/>
      <Figure
        label="Changes canceled"
        now="{@now.cancellations}"
        recorded="{saved.recorded.cancellations}"
      />
    </dl>
  </article>
}

view Figure(label: Str, now: Str, recorded: Str) {
  <div>
    <dt>{label}</dt>
    <dd>
      <strong>{now}</strong>
      if now != recorded { " " <small>"(was {recorded})"</small> }
    </dd>
  </div>
}

fn wait_text(outcome: Outcome) -> Text {
  if outcome.is_cut_off { return "no route" }
  seconds = "{ride.ticks_in_seconds(outcome.longest_wait).to_fixed(1)} s"
  if outcome.is_wait_unfinished { "{seconds} or more" } else { seconds }
}
