// The little theater at the top of the page.
import ./figures { Maestro, Player }
import ./manners { bow_depth, cap_falls_at, pose_of, remark, wig_falls_at }
import ./session

// Where each exchange's rose lands, and at what angle.
const rose_spots = [
  (8, 16, 10), (-190, 12, -20), (200, 17, 195), (-70, 19, 170), (96, 18, -12), (-228, 19, 185),
  (236, 9, 20), (-130, 20, 8), (150, 21, 172), (-22, 8, 200),
]

const confetti_pieces = 48

live exchanges = session.duet.rounds.size
live is_curtain_call = session.duet.turn is :curtain_call(_)

// Whoever is playing leans back for a high note, and forward for a low one.
live sway = 2 - 2 * @latest_degree

live latest_degree = match session.duet.turn {
  :listening(recording) => Int(recording.latest)
  else => session.duet.sounding()?.note.degree else 0
}

pub view Stage() {
  <header id="stage" class="stage" class.curtain-call={@is_curtain_call}>
    <div class="curtain left"></div>
    <div class="curtain right"></div>
    if @is_curtain_call { <Ovation/> }
    <hgroup>
      <h1>"After You, " <em>"Maestro"</em></h1>
      <p>"A duet with a very polite partner"</p>
    </hgroup>
    <svg
      viewBox="-250 -224 500 250"
      role="img"
      aria-label="You and the Maestro, after {@exchanges.with_noun("exchange", "exchanges")}"
      style.--bow="{F64(bow_depth(session.duet)) / 1_000_000.0}deg"
      style.--sway="{@sway}deg"
    >
      <g transform="translate(-128 0)">
        <Player pose={pose_of(:player, session.duet)} has_cap={@exchanges < cap_falls_at}/>
      </g>
      <g transform="translate(128 0) scale(-1 1)">
        <Maestro pose={pose_of(:maestro, session.duet)} has_wig={@exchanges < wig_falls_at}/>
      </g>
      for (x, y, angle) in rose_spots[..min(@exchanges, rose_spots.size)] key x {
        <g transform="translate({x} {y})"><Rose angle={angle}/></g>
      }
    </svg>
    <p class="remark">{remark(session.duet)}</p>
  </header>
}

// Strides that share no factor with the count scatter the confetti in place, in time and in depth.
view Ovation() {
  <div class="ovation" aria-hidden="true">
    <div class="spotlight left"></div>
    <div class="spotlight right"></div>
    for i in 0..confetti_pieces {
      <i
        style.left="{2 + 2 * i}%"
        style.--order={i * 29 % confetti_pieces}
        style.--depth={i * 7 % 11}
      ></i>
    }
  </div>
}

view Rose(angle: Int) {
  <g class="rose" style.rotate="{angle}deg">
    <path d="M-14 0H10M-4 0Q-2-7 4-5Q2 0-4 0" fill="#6fa45a" stroke="#6fa45a" stroke-width="1.6"/>
    <circle cx="13" cy="0" r="5" fill="#f0506a"/>
    <path d="M12-2.5Q17 0 12 2.5" fill="none" stroke="#9e2845"/>
  </g>
}
