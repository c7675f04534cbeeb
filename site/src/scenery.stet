// The gorge. It runs well above and below the usual picture, to fill a tall window.
import ./geometry { Point }

pub view Backdrop() {
  <defs>
    <linearGradient id="sky" gradientUnits="userSpaceOnUse" x1="0" y1="-520" x2="0" y2="20">
      <stop offset="0" stop-color="#86bfd6"/>
      <stop offset="0.55" stop-color="#d3e6e2"/>
      <stop offset="1" stop-color="#fde6c4"/>
    </linearGradient>
    <linearGradient id="mist" x1="0" y1="0" x2="0" y2="1">
      <stop offset="0" stop-color="#f6ecdc" stop-opacity="0"/>
      <stop offset="0.22" stop-color="#f6ecdc" stop-opacity="0.95"/>
    </linearGradient>
  </defs>
  <rect x="-300" y="-1600" width="1900" height="3200" fill="url(#sky)"/>
  <circle cx="1030" cy="-268" r="84" fill="#fff7dc" opacity="0.35"/>
  <circle cx="1030" cy="-268" r="50" fill="#fff7dc"/>
  <Cloud x={560.0} y={-300.0} size={1.0}/>
  <Cloud x={1290.0} y={-250.0} size={1.3}/>
  <Cloud x={240.0} y={-600.0} size={1.7}/>
  <Peak x={40.0} y={-215.0} width={1.0}/>
  <Peak x={1390.0} y={-235.0} width={-1.0}/>
  <Peak x={430.0} y={-250.0} width={-0.9}/>
  <Peak x={800.0} y={-335.0} width={1.15}/>
  <Peak x={1130.0} y={-205.0} width={0.95}/>
  <rect x="-300" y="-230" width="1900" height="1300" fill="url(#mist)"/>
  <Cloud x={210.0} y={-150.0} size={1.2}/>
  <Cloud x={960.0} y={-140.0} size={0.9}/>
  <path d={valley(690.0, 110.0, 0.25, 1.0)} fill="#c3d2d3"/>
  <path d={valley(590.0, 185.0, 0.3, 2.3)} fill="#a3bfc0"/>
  <path d={valley(680.0, 250.0, 0.38, 4.1)} fill="#7ea5a4"/>
  <path
    d="M672 250q-46 14-8 28t-52 40q-90 40-10 110t-70 260q-90 300 40 900h300q-260-600-170-880t-10-290q-70-60 0-96t-6-48q-26-12 4-24z"
    fill="#d7f0ec"
  />
  <path d="M-300 10L120 170 260 205 400 290 500 400 440 700 400 1600H-300Z" fill="#5b8785"/>
  <path d="M1600 0L1170 165 1030 215 900 280 790 420 810 700 960 1600H1600Z" fill="#5b8785"/>
  <g fill="#4d7a78">
    for i in 0..11 {
      along = F64(i)
      size = 0.55 + 0.2 * (along * 2.4).sin()
      <Pine x={110.0 + along * 31.0} y={178.0 + along * 6.0 + along * along} size={size}/>
      <Pine x={1180.0 - along * 31.0} y={170.0 + along * 10.0 + along * along * 0.5} size={size}/>
    }
  </g>
}

// A ragged ridge that falls from both sides to a low point.
fn valley(low_x: F64, low_y: F64, steepness: F64, phase: F64) -> Text {
  var path = "M-300 1600"
  for i in 0..=50 {
    x = -300.0 + F64(i) * 38.0
    rise = (x - low_x).abs() * steepness
    bumps = (x * 0.017 + phase).sin() + 0.45 * (x * 0.053 + phase * 3.0).sin()
    path += "L{Point(x, low_y - rise + bumps * min(rise * 0.3, 15.0)).svg()}"
  }

  path + "V1600Z"
}

// A negative width gives the mirror image.
view Peak(x: F64, y: F64, width: F64) {
  <g transform="translate({x} {y}) scale({width} 1)">
    <path
      d="M0 0L-52 52-84 62-170 160-214 178-520 520H520L236 196 182 168 104 74 62 62Z"
      fill="#a3b3cb"
    />
    <path
      d="M0 0L-52 52-84 62-142 128-96 112-84 146-44 108-18 158 22 120 70 166 88 128 150 130 104 74 62 62Z"
      fill="#fffaf2"
    />
    <path
      d="M0 0L-52 52-84 62-170 160-214 178-520 520H-40L36 290-20 204 16 132-16 70Z"
      fill="#56709f"
      opacity="0.24"
    />
  </g>
}

view Cloud(x: F64, y: F64, size: F64) {
  <path
    transform="translate({x} {y}) scale({size})"
    d="M-80 0a11 11 0 0 1 2-22h22a24 24 0 0 1 40-14a28 28 0 0 1 50 12h40a12 12 0 0 1 0 24z"
    fill="#fffdf7"
    opacity="0.75"
  />
}

view Pine(x: F64, y: F64, size: F64) {
  <path
    transform="translate({x} {y}) scale({size})"
    d="M0-100L14-70H8L22-42H13L29-12H3V4H-3V-12H-29L-13-42H-22L-8-70H-14Z"
  />
}

// The left bank, with its edge at x = 0. The right bank is its mirror image.
pub view Bank() {
  <g fill="#35615a">
    <Pine x={-165.0} y={-10.0} size={1.9}/>
    <Pine x={-102.0} y={-10.0} size={1.25}/>
  </g>
  <path
    d="M-300-4H0L8 34-6 70 30 122 22 176 66 240 58 310 120 430 110 640 210 1600H-300Z"
    fill="#8a6a58"
  />
  <path
    d="M0-4L8 34-6 70 30 122 22 176 66 240 58 310 120 430 110 640 210 1600H60L30 440-14 330-4 250-44 186-26 130-56 78-34 30Z"
    fill="#ab866a"
  />
  <path d="M-300 110L-150 128-118 196-136 262-70 370-90 620-40 1600H-300Z" fill="#6f564c"/>
  <path
    d="M-160 72l62 8M-78 150l64 10M-104 232l58 4M-10 206l36 8M-40 296l70 12"
    stroke="#5d463e"
    stroke-width="3"
    stroke-linecap="round"
    opacity="0.45"
  />
  <path
    d="M-300-18H-14Q0-16 0 0L2 16q-14 14-28 6q-18 18-42 6q-24 18-50 4q-30 18-62 4H-300Z"
    fill="#86a05a"
  />
  <g fill="#d9566b">
    for i in 0..7 {
      <circle cx={-172 + i * 24} cy={20 + i * 5 % 8} r="2.4"/>
    }
  </g>
}
