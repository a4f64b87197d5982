// The vehicle from the side, with a window for each place and a photographer in each that's taken.

// The width of a window and the pillar beside it, in the drawing's units.
const bay = 48

// If `has_me`, one of the photographers is the reader. Which one says nothing about the order.
pub view Vehicle(places: Int, taken: Int, has_me: Bool, label: Str) {
  live cab = 22 + places * bay  // where the guide's cab begins
  live width = @cab + 124

  <svg
    role="img"
    aria-label={label}
    viewBox="0 0 {@width} 142"
    style.max-width="{@width * 3 / 2}px"
  >
    <ellipse class="shadow" cx={@width / 2} cy="135" rx={@width / 2 - 4} ry="5"/>

    // The raised roof and its posts.
    <rect class="trim" x="26" y="10" width="3" height="16"/>
    <rect class="trim" x={@cab - 10} y="10" width="3" height="16"/>
    <rect class="canvas" x="16" y="4" width={@cab - 12} height="8" rx="4"/>

    <rect class="tire" x="1" y="56" width="16" height="42" rx="6"/>
    <path class="paint" d="M12 108V32q0-8 8-8H{@cab + 36}q7 0 9 6l13 38 50 5q8 1 8 9v26Z"/>
    <rect class="canvas" x="12" y="80" width={@cab + 88} height="4"/>
    <rect class="trim" x="8" y="103" width={@cab + 114} height="7" rx="3"/>
    <rect class="lamp" x={@cab + 108} y="80" width="8" height="10" rx="2"/>

    <path class="glass" d="M{@cab} 32h35l13 38h-48Z"/>
    <g class="guide" transform="translate({@cab + 18} 70)">
      <path d="M-13 0q0-12 13-12T13 0ZM-12-22H12v-3H6q0-6-6-6t-6 6h-6Z"/>
      <circle cy="-19" r="6.5"/>
    </g>

    // The windows fill from the front.
    for place in 0..places {
      <Window
        x={@cab - (place + 1) * bay}
        is_taken={place < taken}
        is_mine={has_me and place == 0}
      />
    }
    <Wheel x={if places == 1 { 42 } else { 62 }}/>
    <Wheel x={@cab + 76}/>
  </svg>
}

view Window(x: Int, is_taken: Bool, is_mine: Bool) {
  <g class="window" class.taken={is_taken} class.mine={is_mine} transform="translate({x} 32)">
    <rect class="glass" width="40" height="38" rx="4"/>
    if is_taken {
      <path class="rider" d="M4 38q0-13 13-13t13 13Z"/>
      <circle class="rider" cx="16" cy="15" r="7.5"/>
      <path class="rider" d="M22 11h6v2l9-2v10l-9-2v2h-6Z"/>
    }
    if is_mine { <text x="20" y="66">"YOU"</text> }
  </g>
}

view Wheel(x: Int) {
  <circle class="tire" cx={x} cy="113" r="22"/>
  <circle class="canvas" cx={x} cy="113" r="10"/>
  <circle class="tire" cx={x} cy="113" r="3"/>
}
