// A moving chart of the last few seconds, and of what's planned for the next few.
import ./chart {
  BeatLines, CancelMarks, Chart, ElevatorLine, ExitMarks, Legend, LinkNames, MusicLine,
}
import ./player
import ./stretches { stretches_of }
import ./studio

// The chart is this many ticks wide, and the forecast runs a little past its right edge.
const span = 480
const ticks_ahead = 320

pub view Timeline(children: view()) {
  live ahead = player.journey.forecast(studio.score, player.car.altitude, ticks_ahead)
  live frames = player.recent_frames + @ahead
  live stretches = stretches_of(@frames)

  <div class="timeline">
    <Chart label="The elevator and the music over time">
      <div class="paper" style.translate="{F64(player.journey.frame.tick) * -100.0 / F64(span)}%">
        <BeatLines frames={@frames} span={span}/>
        <MusicLine stretches={@stretches} span={span}/>
        <ElevatorLine frames={player.recent_frames} span={span}/>
        <ExitMarks frames={@frames} span={span}/>
        <LinkNames stretches={@stretches} span={span}/>
        <CancelMarks frames={player.recent_frames} span={span}/>
      </div>
      <div class="future"><span>"Planned"</span></div>
    </Chart>
    <div class="caption">
      <Legend><span><i class="key-exit"></i>"Exit"</span></Legend>
      children()
    </div>
  </div>
}
