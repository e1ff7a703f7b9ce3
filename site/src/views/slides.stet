// The slides that are shared in a rehearsal.

const sign_ups = [("Jan", 22), ("Feb", 28), ("Mar", 26), ("Apr", 37), ("May", 46)]
const milestones = [("June", "Pilot"), ("July", "Feedback"), ("August", "Launch")]

// The deck has two slides, and starts over after them.
pub view Slide(number: Int) {
  <svg viewBox="0 0 160 90" role="img" aria-label="Shared slide" fill="#22303a">
    <rect width="160" height="90" fill="#fbf8f1"/>
    <rect x="12" y="21" width="14" height="1.2" fill="#e0653d"/>
    if number % 2 == 0 { <Roadmap/> } else { <Chart/> }
  </svg>
}

view Chart() {
  <text x="12" y="17" font-size="8" font-weight="700">"Sign-ups have doubled"</text>
  for at, (month, height) in sign_ups key at {
    <rect
      x={16 + at * 27}
      y={76 - height}
      width="20"
      height={height}
      rx="1.5"
      fill={if at == 4 { "#e0653d" } else { "#8fb8bd" }}
    />
    <text x={26 + at * 27} y="83" font-size="4.5" text-anchor="middle">{month}</text>
  }
}

view Roadmap() {
  <text x="12" y="17" font-size="8" font-weight="700">"What comes next"</text>
  <path d="M14 53 H146" stroke="#8fb8bd" stroke-width="1.5" stroke-linecap="round"/>
  for at, (month, title) in milestones key at {
    <g transform="translate({34 + at * 46} 53)" text-anchor="middle">
      <circle r="5" fill={if at == 2 { "#e0653d" } else { "#0f6470" }}/>
      <text y="-10" font-size="4.5">{month}</text>
      <text y="15" font-size="6" font-weight="700">{title}</text>
    </g>
  }
}
