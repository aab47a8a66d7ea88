// The cable and its car, which can be dragged, driven by the keys, or called to a band.
import icons { Icon }
import ./elevator { Altitude }
import ./player
import ./scenery { Scenery }
import ./score { Band }
import ./studio
import ./waits

// A key that's let go in another window is never reported.
task let_go_on_blur {
  loop {
    await Window.wait_for(["blur"])
    player.let_go()
  }
}

fn press(event: KeyEvent) {
  match event.key {
    "ArrowUp" => player.hold_key(event.code, elevator.top)
    "ArrowDown" => player.hold_key(event.code, 0)
    "Home" => player.drive_to(0, :dash)
    "End" => player.drive_to(elevator.top, :dash)
    else => return
  }

  event.prevent_default()
}

fn follow(event: PointerEvent) {
  altitude = (1.0 - event.y / event.height) * F64(elevator.top)
  player.drive_to(altitude.round().to_int_clamped(0, elevator.top), :dash)
}

fn height_text(altitude: Altitude) -> Text {
  km = elevator.kilometers(altitude)
  if km < 1.0 { return "{(km * 1000.0).to_fixed(0)} m" }
  if km < 100.0 { return "{km.to_fixed(1)} km" }
  "{km.round().to_int_clamped(0, 99_999).with_commas()} km"
}

pub view Shaft() {
  live cut_off = waits.cut_off_from(studio.score, player.place)

  <aside class="shaft" aria-label="Space elevator">
    for band in Band.all.reversed() {
      <div class="sky band-{band.name}">
        <Scenery band={band}/>
        <div class="signs">
          <button
            class="plain"
            aria-label="Go to {band.label}"
            aria-pressed={player.target == band}
            on.click={player.call_to(band)}
          >
            {band.label}
          </button>
          if @cut_off.has(band) {
            <span class="no-route"><Icon name={icons.triangle_alert}/>"No route"</span>
          }
        </div>
      </div>
    }
    <Cable/>
  </aside>
}

view Cable() {
  var is_dragging = false
  live altitude = player.car.altitude

  <div
    class="cable"
    role="slider"
    tabindex="0"
    aria-label="Elevator"
    aria-orientation="vertical"
    aria-valuemin="0"
    aria-valuemax={elevator.top}
    aria-valuenow={@altitude}
    aria-valuetext="{height_text(@altitude)}, {player.target.label}"
    on.keydown={press(event)}
    on.pointerdown={
      if event.button != 0 { return }
      @is_dragging = true
      follow(event)
    }
    on.pointermove={if @is_dragging { follow(event) }}
    on.pointerup={@is_dragging = false}
    on.pointercancel={@is_dragging = false}
  >
    <div
      class="car band-{player.target.name}"
      class.beckoning={player.transport == :unstarted}
      style.bottom="{F64(@altitude) * 100.0 / F64(elevator.top)}%"
    >
      <svg viewBox="0 0 44 64" aria-hidden="true">
        <path d="M17 0h10v64h-10z" fill="#5d6887"/>
        <rect x="3" y="7" width="38" height="50" rx="14" fill="#f4f1ea"/>
        <path d="M3 42h38v4h-38z" fill="#d9534a"/>
        <rect
          class="window"
          x="10"
          y="16"
          width="24"
          height="20"
          rx="8"
          stroke="#252a45"
          stroke-width="2"
        />
        <path d="M16 35a6 6 0 0 1 12 0zM22 22a3.5 3.5 0 1 0 .01 0" fill="#252a45"/>
      </svg>
      <span class="height">{height_text(@altitude)}</span>
    </div>
  </div>
}
