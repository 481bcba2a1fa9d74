// The sky and the hills behind the road. They show the hour, and nothing else.

pub const width = 1100
pub const horizon = 150

const first_light = (24 + 4) * 60 + 30
const full_light = (24 + 7) * 60
const tower_heights = [34, 52, 41, 70, 48, 84, 60, 44, 74, 55]

// `time` is in minutes since the midnight before the buses leave.
pub view Scenery(time: Int) {
  live dawn = (F64(time - first_light) / F64(full_light - first_light)).clamp(0.0, 1.0)
  live moon_x = (time - 19 * 60) * 3 / 2

  <defs>
    <linearGradient id="night-sky" x2="0" y2="1">
      <stop offset="0" stop-color="#070c1e"/>
      <stop offset="1" stop-color="#22366a"/>
    </linearGradient>
    <linearGradient id="dawn-sky" x2="0" y2="1">
      <stop offset="0" stop-color="#4a6bb0"/>
      <stop offset="0.35" stop-color="#e08f86"/>
      <stop offset="0.6" stop-color="#ffd08a"/>
    </linearGradient>
  </defs>
  <g aria-hidden="true">
    <rect width={width} height={horizon} fill="url(#night-sky)"/>
    for star in 1..70 {
      <circle
        cx={star * star * 37 % width}
        cy={star * 53 % 71}
        r={0.5 + F64(star % 3) * 0.25}
        fill="#c6d3f7"
      />
    }
    <path
      transform="translate({@moon_x} 14)"
      d="M0 0a12 12 0 1 0 11 17A10 10 0 0 1 0 0"
      fill="#f6efd2"
    />
    <rect width={width} height={horizon} fill="url(#dawn-sky)" opacity={@dawn}/>
    <circle cx="800" cy={110.0 - 72.0 * @dawn} r="18" fill="#fff0b8"/>
    <path
      d="M0 72Q60 44 130 64T270 60T420 68T560 52T700 66T850 50T1000 84L1100 96V150H0z"
      fill="#1a2a52"
    />
    for i, height in tower_heights key i {
      <rect x={1020 + i * 8} y={110 - height} width="7" height={height} fill="#111c39"/>
      <path
        d="M{1023 + i * 8} {114 - height}V100"
        stroke="#f7c948"
        stroke-dasharray="1.5 {4 + i % 3}"
      />
    }
    <path d="M0 84Q90 66 190 80T400 76T620 80T860 74T1100 86V150H0z" fill="#111c39"/>
  </g>
}
