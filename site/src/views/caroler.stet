import ../rules/choir { Singer }
import ../rules/visit { Sung }

// A caroler is drawn with their feet at the origin. `note` is what they're singing just now.
pub view Caroler(singer: Singer, has_part: Bool, note: Sung?) {
  live height = [0.9, 0.96, 1.0, 0.93, 1.02, 1.1, 1.04, 1.16][Int(singer)]
  live is_straining = note is some(sung) and sung.reach != :comfortable

  <g
    class="caroler singer-{singer.name}"
    class.straining={@is_straining}
    data-caroler={singer.name}
  >
    <ellipse class="shadow" rx="15" ry="3"/>
    <g transform="scale({@height})">
      <path class="boots" d="M-5 -6v5h-2M5 -6v5h2"/>
      <path class="coat" d="M-13 -5Q-12 -30 0 -31Q12 -30 13 -5Z"/>
      <circle class="face" cy="-38" r="9.5"/>
      <path class="scarf" d="M-7 -29Q0 -25 7 -29L9 -19"/>
      <Hat singer={singer}/>
      if note is some(sung) {
        <path class="eyes" d="M-5.5 -39q2 -2 4 0M1.5 -39q2 -2 4 0"/>
        <g key={sung.start}>
          <ellipse class="mouth" cy="-33.5" rx="2.4" ry="3"/>
          <path class="rising-note" d="M3 -60v-11l6 3M3 -60a2.2 2 0 1 1 0 -0.1"/>
        </g>
      } else {
        <path class="eyes" d="M-3.5 -39.5v1M3.5 -39.5v1M-2 -34q2 1.5 4 0"/>
      }
      if has_part {
        <path class="songbook" d="M0 -20L-9 -23V-13L0 -10L9 -13V-23ZV-10"/>
      } else {
        <circle cx="-9" cy="-14" r="20" fill="url(#glow)"/>
        <path class="lantern" d="M-13 -9v-9l4 -4l4 4v9Z"/>
      }
    </g>
    <text y="14">{singer.title}</text>
  </g>
}

view Hat(singer: Singer) {
  match singer {
    :gus | :hugo => <path class="top-hat" d="M-12 -43v-3h5v-11h14v11h5v3Z"/>
    :bea | :dot => <path
      class="hat"
      d="M-9 -32Q-17 -52 0 -53Q17 -52 9 -32Q11 -45 0 -45Q-11 -45 -9 -32Z"
    />
    else => {
      <path class="hat" d="M-10 -42Q-10 -53 0 -53Q10 -53 10 -42Z"/>
      <circle class="bobble" cy="-55" r="3"/>
    }
  }
}
