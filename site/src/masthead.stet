// The title, and the controls that are always in reach.
import icons { Icon }
import storage
import ./keys { Help }
import ./menu { ScoreTools }
import ./player
import ./score
import ./speaker { Speaker }
import ./studio

pub view Masthead() {
  <header class="masthead">
    <h1>"Music for a Space Elevator"</h1>
    <TempoSlider/>
    <Volume/>
    <div class="tools">
      <button
        class="ghost icon"
        aria-label="Undo"
        data-tip="Undo"
        disabled={not studio.can_undo}
        on.click={studio.undo()}
      >
        <Icon name={icons.undo_2}/>
      </button>
      <button
        class="ghost icon"
        aria-label="Redo"
        data-tip="Redo"
        disabled={not studio.can_redo}
        on.click={studio.redo()}
      >
        <Icon name={icons.redo_2}/>
      </button>
      <ScoreTools/>
      <Help/>
    </div>
    <div class="transport">
      <button
        class="record"
        class.recording={player.is_recording}
        on.click={player.record_or_stop()}
      >
        <i></i>
        if player.is_recording { "Save the trip" } else { "Record a trip" }
      </button>
      <button class="primary play" on.click={player.play_or_pause()}>
        <Icon name={if player.is_playing { icons.pause } else { icons.play }}/>
        if player.is_playing { "Pause" } else { "Play" }
      </button>
    </div>
  </header>
}

view TempoSlider() {
  <label class="knob">
    <span id="tempo">"{studio.score.tempo} bpm"</span>
    <input
      type="range"
      aria-label="Tempo"
      min={score.min_tempo}
      max={score.max_tempo}
      value={studio.score.tempo}
      on.input={studio.change(it => it.tempo = value, gesture: "tempo")}
      on.change={studio.end_gesture()}
    />
  </label>
}

view Volume() {
  live saved = storage.slot("volume", 80)
  live percent = @saved.value.clamp(0, 100)

  task turn_the_knob {
    restart on @percent

    Speaker.set_volume((F64(@percent) / 100.0).pow(2.0))
  }

  <label class="knob">
    <Icon name={if @percent == 0 { icons.volume_x } else { icons.volume_2 }}/>
    <input
      type="range"
      aria-label="Volume"
      min="0"
      max="100"
      value={@percent}
      on.input={@saved.set(value)}
    />
  </label>
}
