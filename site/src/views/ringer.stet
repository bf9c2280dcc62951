// The members of the choir, each holding a bell mouth upward as ringers do.
import ../rules/pitch { Pitch }

const skins: List<Literal> = ["#e9bd98", "#8d5a3c", "#f3d2b5", "#c58c60", "#6b4330"]

const hair_colors: List<Literal> = [
  "#d9d6de", "#241a1c", "#b4552b", "#3d2820", "#17131a", "#d8ad5b", "#55402f",
]

const hairstyles: List<Text> = [
  "M32 52c-4-30 40-30 36 0c-2-8-5-12-9-14c-7 4-16 5-23 5z",
  "M32 52c-3-19 7-22 11-23a8 8 0 1 1 14 0c4 1 14 4 11 23c-3-9-11-11-18-15c-7 4-15 6-18 15z",
  "M28 70c-6-56 50-56 44 0h-8c5-12 2-22-5-30c-6 5-14 7-24 8c-1 8-1 15 1 22z",
  "M33 55c-12-3-10-15-5-18c-1-10 8-14 13-12c5-6 14-6 18 0c6-2 14 3 13 12c5 3 7 15-5 18c0-20-34-20-34 0z",
]

pub view Ringer(bell: Pitch, is_ringing: Bool) {
  <svg viewBox="0 0 100 170" class.ringing={is_ringing}>
    <path class="robe" d="M12 170l6-66q3-26 32-29q29 3 32 29l6 66z"/>
    <path class="collar" d="M33 78q17-10 34 0l-17 20z"/>
    <circle cx="50" cy="53" r="18" fill={skins[bell % skins.size]}/>
    <path d={hairstyles[bell % hairstyles.size]} fill={hair_colors[bell % hair_colors.size]}/>
    <path class="face" d="M40 54q3 3 6 0M54 54q3 3 6 0M46 62q4 3 8 0"/>
    <g class="arm"><Arm bell={bell}/></g>
  </svg>
}

// The outline of the ringer who didn't come. A new `swings` starts the bell's swing afresh.
pub view AbsentRinger(bell: Pitch, swings: Int) {
  <svg viewBox="0 0 100 170" class="absent">
    <path class="outline" d="M12 170l6-66q3-26 32-29q29 3 32 29l6 66"/>
    <circle class="outline" cx="50" cy="53" r="18"/>
    <g class="arm" class.swung={swings > 0} key={swings}><Arm bell={bell}/></g>
  </svg>
}

// Lower bells are larger.
view Arm(bell: Pitch) {
  size = 1.2 - 0.04 * F64(bell)

  <path class="sleeve" d="M28 146l30-2"/>
  <g transform="translate(62 142) rotate(-8) scale({size})">
    <circle class="glow" cy="-28" r="30"/>
    <path class="handle" d="M0 10v-22M-6-9h12"/>
    <path class="bronze" d="M-18-44c7 6 7 14 9 24c1 10 17 10 18 0c2-10 2-18 9-24z"/>
    <path class="shine" d="M-9-38q4 8 5 19"/>
    <ellipse class="mouth" cy="-44" rx="18" ry="4"/>
  </g>
  <circle class="glove" cx="62" cy="143" r="7"/>
}
