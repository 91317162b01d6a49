// The village. Its colors are in scenery.css.
import ../rules/choir { Singer }
import ../rules/music { Key }

pub view Scenery() {
  <defs>
    <radialGradient id="glow">
      <stop offset="0" stop-color="#ffd27a" stop-opacity="0.75"/>
      <stop offset="1" stop-color="#ffd27a" stop-opacity="0"/>
    </radialGradient>
  </defs>
  <circle cx="296" cy="50" r="62" fill="url(#glow)" opacity="0.35"/>
  <circle class="moon" cx="296" cy="50" r="21"/>
  <path class="hills" d="M0 132Q110 92 250 128T520 120T840 112T1200 124V180H0Z"/>
  for x in [232, 258, 318, 345, 500, 700, 900, 1100] { <Fir x={x} y={160} size={0.62}/> }
  <path class="snow" d="M0 166Q150 152 300 166T600 168H1200V246H0Z"/>
  <Church/>
  <Fir x={34} y={190} size={1.25}/>
  <Fir x={262} y={182} size={0.9}/>
  <Fir x={366} y={176} size={1.0}/>
  <path class="tracks" d="M112 176Q120 222 240 220H1200"/>
}

view Fir(x: Int, y: Int, size: F64) {
  <g transform="translate({x} {y}) scale({size})">
    <path class="fir" d="M0 -76L15 -48H9L22 -26H14L28 -5H3V2H-3V-5H-28L-14 -26H-22L-9 -48H-15Z"/>
    <path
      class="snow"
      d="M0 -77L9 -59Q4 -62 0 -57Q-4 -62 -9 -59ZM-10 -47H10L14 -39Q7 -43 0 -38Q-7 -43 -14 -39ZM-15 -25H15L19 -18Q9 -22 0 -17Q-9 -22 -19 -18Z"
    />
  </g>
}

view Church() {
  <g transform="translate(112 172)">
    <path class="stone shaded" d="M20 0V-46H106V0Z"/>
    <path class="snow" d="M18 -76H94L112 -44H18Z"/>
    <path class="stone" d="M-21 0V-98H21V0Z"/>
    <path class="spire" d="M-25 -97L0 -158L25 -97Z"/>
    <path class="snow" d="M0 -159L10 -133Q0 -139 -10 -133Z"/>
    <circle class="lit" cy="-74" r="10"/>
    <path class="hands" d="M0 -81V-74L-5 -71"/>
    <path class="spire" d="M-10 0V-22a10 10 0 0 1 20 0V0Z"/>
    for x in [34, 58, 82] { <path class="lit" d="M{x} -12v-18q5 -10 10 0v18Z"/> }
  </g>
}

// A house is drawn with its doorstep at the origin. Its windows light up once its singer is in.
pub view House(host: Singer, wanted: Key, is_open: Bool, is_home: Bool) {
  live eaves = -[84, 100, 78, 94, 104, 80, 98, 86][Int(host)]
  live ridge = @eaves - [40, 32, 44, 36, 38, 34, 42, 46][Int(host)]

  <g class="house singer-{host.name}" class.open={is_open} class.home={is_home}>
    <rect class="chimney" x="18" y={@ridge + 4} width="11" height="34"/>
    <rect class="snow" x="16" y={@ridge + 1} width="15" height="5" rx="2.5"/>
    <path class="wall" d="M-42 0V{@eaves}L0 {@ridge}L42 {@eaves}V0Z"/>
    <path class="roof" d="M-45 {@eaves + 3}L0 {@ridge}L45 {@eaves + 3}"/>
    <circle class="sign" cy={@eaves - 4} r="12.5"/>
    <text y={@eaves + 1}>{wanted.title}</text>
    for x in [-33, 13] {
      <rect class="window" x={x} y="-68" width="20" height="23" rx="2"/>
    }
    <path class="resident" d="M15 -45q0 -7 5 -8a5 5 0 1 1 6 0q5 1 5 8Z"/>
    <path class="bars" d="M-23 -68v23M-33 -57h20"/>
    <path class="sills" d="M-34 -44h22M12 -44h22"/>
    <path class="doorlight" d="M-11 0H11L62 60H-62Z"/>
    <path class="door" d="M-11 0V-26a11 11 0 0 1 22 0V0Z"/>
    <circle class="wreath" cy="-24" r="4.5"/>
  </g>
}
