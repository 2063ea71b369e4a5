// The barn behind the dancers. One unit is an inch, and the floor is at y = 0.

pub view Barn(is_night: Bool) {
  <Wall/>
  <g class.night={is_night}><Window/></g>
  <Beam/>
  <Floor/>
}

view Wall() {
  <rect class="chinks" y="-140" width="220" height="135"/>
  for row in 0..12 {
    y = -139 + 11 * row
    knot = (row * 83 + 31) % 210
    <rect class="log" class.pale={row % 3 == 1} x="-6" y={y} width="232" height="10.4" rx="3"/>
    <path
      class="grain"
      d="M{knot - 26} {y + 4} q14 -1.2 22 0.4 M{knot + 4} {y + 6} q16 1.4 34 -0.4"
    />
    <ellipse class="knot" cx={knot} cy={y + 5} rx="1.5" ry="0.8"/>
  }
}

view Window() {
  <g transform="translate(16 -108)">
    <rect class="frame" x="-3" y="-3" width="50" height="42" rx="1"/>
    <rect class="sky" width="44" height="36"/>
    <circle class="sun" cx="33" cy="8" r="3.6"/>
    <path class="far-peaks" d="M0 20 L9 8 L16 17 L23 12 L33 22 L44 14 V36 H0Z"/>
    <path
      class="snow"
      d="M9 8 L12.6 12.6 L10 11.8 L8.4 13.6 L6 12Z M23 12 L26 15 L23.4 14.4 L20.4 14Z"
    />
    <rect class="fjord" y="27" width="44" height="9"/>
    <path class="near-peaks" d="M0 21 Q9 23 19 30 L0 34Z M44 20 Q35 24 27 29 L44 33Z"/>
    <path class="bars" d="M22 0 V36 M0 18 H44"/>
    <rect class="frame" x="-5" y="37" width="54" height="3" rx="1"/>
  </g>
}

// The beam is painted with rosemaling, a vine of scrolls and flowers.
view Beam() {
  <rect class="beam" y="-140" width="220" height="10"/>
  for x in 0..220 by 22 {
    <g transform="translate({x} -135)">
      <path
        class="vine"
        d="M0 0 C3 -5 9 -4 8 -0.6 C7.4 1.4 5 0.8 5.4 -0.6 M22 0 C19 5 13 4 14 0.6 C14.6 -1.4 17 -0.8 16.6 0.6"
      />
      <path class="leaf" d="M1 1 Q5 4.6 9 2.6 Q5 2.6 1 1 M21 -1 Q17 -4.6 13 -2.6 Q17 -2.6 21 -1"/>
      <circle class="rose" cx="11" r="1.7"/>
      <circle class="leaf" cx="11" r="0.6"/>
    </g>
  }
}

view Floor() {
  <rect class="floor" y="-8" width="220" height="18"/>
  for plank in -2..14 {
    <path class="seam" d="M{plank * 18 + 2} -8 L{plank * 22 - 22} 10"/>
  }
  <rect class="skirting" y="-9" width="220" height="1.6"/>
}

pub const barrel_height = 30.0

pub view Barrel(x: F64) {
  <g transform="translate({x} 0)">
    <path class="staves" d="M-11 0 Q-15 -15 -11 -30 H11 Q15 -15 11 0Z"/>
    <path class="seam" d="M-5 0 Q-7 -15 -5 -30 M0 0 V-30 M5 0 Q7 -15 5 -30"/>
    <path class="hoop" d="M-12.4 -6 H12.4 M-12.4 -24 H12.4"/>
  </g>
}
