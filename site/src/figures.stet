// The two figures. Each is drawn facing right with its feet at the origin, and figures.css bends it
// at the hip, the neck and the shoulders.
import ./manners { Pose }

pub view Player(pose: Pose, has_cap: Bool) {
  <g class="figure player {pose.name}">
    <Legs/>
    <g class="torso">
      <FreeArm/>
      <path class="coat" d="M-17-134Q0-148 16-134Q22-104 19-84L24-62Q0-54-23-62L-18-84Z"/>
      <path class="leather" d="M-19-90H20V-82H-19Z"/>
      <rect class="brass" x="9" y="-91" width="8" height="10" rx="2"/>
      <g class="head">
        <Face/>
        <path
          class="hair"
          d="M22-178Q10-172 0-175Q-2-160-8-150Q-26-146-23-168Q-20-192 4-190Q19-189 22-178Z"
        />
        if has_cap { <g transform="translate(0 -181) rotate(-8)"><Cap/></g> }
      </g>
      <path class="linen" d="M-13-143Q2-138 15-143L17-132L6-135L-2-130L-15-135Z"/>
      <g class="arm">
        <path class="sleeve" d="M0-128L8-104L32-106"/>
        <g transform="translate(46 -100) rotate(14)"><Harp/></g>
        <circle class="skin" cx="37" cy="-107" r="6"/>
      </g>
    </g>
    if not has_cap {
      <g transform="translate(66 0)"><g class="fallen"><Cap/></g></g>
    }
  </g>
}

pub view Maestro(pose: Pose, has_wig: Bool) {
  <g class="figure maestro {pose.name}">
    <path class="coat tails" d="M-20-90Q-36-56-34-26Q-8-42 4-80Z"/>
    <Legs/>
    <g class="torso">
      <FreeArm/>
      <path class="brass" d="M0-140Q22-138 30-104Q35-76 18-64H-6Z"/>
      <path class="coat" d="M-18-134Q-2-148 11-140Q24-100 6-62Q-12-56-23-70Q-23-104-18-134Z"/>
      for y in [-106, -94, -82] { <circle class="leather" cx="24" cy={y} r="1.8"/> }
      <path class="linen" d="M6-144Q26-146 27-134Q33-126 27-117Q14-118 6-144Z"/>
      <g class="head">
        <Face/>
        <path class="linen" d="M24-159Q14-162 11-156Q6-155 4-159Q4-148 15-151Q22-152 24-159Z"/>
        if has_wig { <g transform="translate(0 -150)"><Wig/></g> }
      </g>
      <g class="arm">
        <g transform="translate(22 -151) rotate(-38)"><Clarinet/></g>
        <path class="sleeve" d="M-2-128L14-104L38-116"/>
        <circle class="linen" cx="40" cy="-117" r="7"/>
        <circle class="skin" cx="45" cy="-120" r="6"/>
      </g>
    </g>
    if not has_wig {
      <g transform="translate(76 8) rotate(48)"><g class="fallen"><Wig/></g></g>
    }
  </g>
}

view Legs() {
  <ellipse cx="8" cy="1" rx="46" ry="6" fill="#0005"/>
  for x in [-9, 7] {
    <g transform="translate({x} 0)">
      <path class="linen" d="M-6-42H6L4-6H-4Z"/>
      <path class="breeches" d="M-11-82H11L7-36H-7Z"/>
      <path class="leather" d="M-6-9H5Q18-6 19 1H-6Z"/>
      <rect class="brass" x="3" y="-8" width="5" height="4"/>
    </g>
  }
}

view FreeArm() {
  <g class="free-arm">
    <path class="sleeve" d="M-6-128Q-18-108-14-88"/>
    <circle class="skin" cx="-13" cy="-80" r="6"/>
  </g>
}

view Face() {
  <rect class="skin" x="-4" y="-150" width="13" height="12"/>
  <circle class="skin" cx="3" cy="-166" r="21"/>
  <path class="skin" d="M21-171Q36-160 22-158Z"/>
  <circle cx="9" cy="-160" r="4.5" fill="#e0605050"/>
  <circle class="leather open-eye" cx="14" cy="-169" r="2.3"/>
  <path class="line shut-eye" d="M10-169Q14-165 18-169"/>
  <path class="line" d="M12-154Q15-151 19-153"/>
}

view Cap() {
  <g class="cap">
    <path class="brass" d="M-6-10Q-20-34-46-26Q-32-10-6-10Z"/>
    <path class="coat" d="M-23 1Q-30-15 0-17Q32-15 24 0Q0-4-23 1Z"/>
  </g>
}

const curls = [
  (-17, 2), (-20, -10), (-8, -8), (-18, -22), (-7, -20), (-10, -32), (14, -34), (2, -36),
]

view Wig() {
  <g class="wig">
    for i, curl in curls key i {
      <circle cx={curl.0} cy={curl.1} r="9"/>
    }
  </g>
}

view Harp() {
  <path d="M-5-36V-2M0-36V0M5-36V-2" stroke="#fff5dc" stroke-width="0.8"/>
  <path class="gilt" d="M-15-43Q-8-38-13-24Q-19 0 0 1Q19 0 13-24Q8-38 15-43M-11-35H11"/>
}

view Clarinet() {
  <path
    fill="#20141a"
    stroke="#c9b79a"
    stroke-width="0.7"
    d="M-1 0H1L3.5 10V62L10 78H-10L-3.5 62V10Z"
  />
  <path class="brass" d="M-4 11H4V14H-4ZM-4 60H4V63H-4ZM-10 77H10V80H-10Z"/>
  for y in [21, 28, 48, 54] { <circle class="linen" cx="0" cy={y} r="1.4"/> }
}
