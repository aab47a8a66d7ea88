// The pictures behind the cable, one for each band.
import random
import ./score { Band }

data Speck { x: F64, y: F64, size: F64 }

const stars = scatter(seed: 7, count: 70)
const raindrops = scatter(seed: 3, count: 36)

fn scatter(seed: u64 = 0, count: Size = 0) -> List<Speck> {
  var rng = random.new(seed)
  List.filled_by(count, _ => Speck {
    x: rng.float() * 300.0,
    y: rng.float() * 300.0,
    size: rng.float(),
  })
}

pub view Scenery(band: Band) {
  match band {
    :ground => <Ground/>
    :storm => <Storm/>
    :orbit => <Orbit/>
  }
}

view Orbit() {
  <svg viewBox="0 0 300 300" preserveAspectRatio="xMidYMin slice" aria-hidden="true">
    for i, star in stars key i {
      <circle
        class.twinkle={i % 6 == 0}
        cx={star.x}
        cy={star.y}
        r={0.4 + star.size * 0.9}
        fill="#dff3ff"
        opacity={0.35 + star.size * 0.6}
      />
    }
    <circle cx="246" cy="104" r="20" fill="#dfe7f3"/>
    <g fill="#bcc8dc">
      <circle cx="239" cy="98" r="4.5"/>
      <circle cx="252" cy="111" r="3"/>
      <circle cx="254" cy="96" r="2"/>
    </g>
    <path d="M70 22H230" stroke="#8ea3c4" stroke-width="2"/>
    <path d="M62 12h52v20h-52zM186 12h52v20h-52z" fill="#1f4d8f" stroke="#6fb4ee"/>
    <path d="M75 12v20M88 12v20M101 12v20M199 12v20M212 12v20M225 12v20" stroke="#6fb4ee"/>
    <rect x="122" y="8" width="56" height="26" rx="13" fill="#c5d2e6"/>
  </svg>
}

view Storm() {
  <svg viewBox="0 0 300 300" preserveAspectRatio="xMidYMid slice" aria-hidden="true">
    <g class="rain" stroke="#cfc4f5" opacity="0.35">
      for i, drop in raindrops key i {
        <path d="M{drop.x} {130.0 + drop.y * 0.45}l-4 {8.0 + drop.size * 8.0}"/>
      }
    </g>
    <path class="lightning" d="M232 128l-20 44h15l-13 46 37-58h-17l15-32z" fill="#ffeaa3"/>
    <Cloud x={-30} y={104} color="#4b3f7d"/>
    <Cloud x={110} y={96} color="#3f356e"/>
    <Cloud x={180} y={140} color="#65559b"/>
    <Cloud x={20} y={150} color="#584a8d"/>
    <Cloud x={-50} y={258} color="#8a6aa0"/>
    <Cloud x={215} y={268} color="#8a6aa0"/>
  </svg>
}

view Cloud(x: Int, y: Int, color: Literal) {
  <path
    d="M{x} {y}a19 19 0 0 1 6-37a27 27 0 0 1 48-15a23 23 0 0 1 41 10a21 21 0 0 1 19 42z"
    fill={color}
  />
}

view Ground() {
  <svg viewBox="0 0 300 300" preserveAspectRatio="xMidYMax slice" aria-hidden="true">
    <circle cx="232" cy="206" r="54" fill="#ffe2a8" opacity="0.2"/>
    <circle cx="232" cy="206" r="30" fill="#fff0c4"/>
    <path
      d="M196 128q5-6 10 0q5-6 10 0M224 112q4-5 8 0q4-5 8 0"
      fill="none"
      stroke="#5c3552"
      stroke-width="1.5"
    />
    <path d="M0 226l44-44 38 34 30-20 52 42 48-22 40 16 48-28V300H0z" fill="#a85868"/>
    <path d="M0 256q50-30 110-8t190-10V300H0z" fill="#663a5a"/>
    <path d="M0 278q150-22 300 0V300H0z" fill="#2e2140"/>
    <path
      d="M28 276l9-30 9 30zM48 274l7-22 7 22zM246 274l9-28 9 28zM268 278l6-20 6 20z"
      fill="#2e2140"
    />
    <path d="M112 300l14-34h48l14 34z" fill="#1b1730"/>
    <path d="M128 288h44" stroke="#ffc46b" stroke-width="3" stroke-dasharray="5 5"/>
  </svg>
}
