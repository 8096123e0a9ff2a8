// The parts of the cross-section that are drawn: the hill, the water, the chambers and the boat.
import ../../share/flight { lock_count, locks, Lock }
import ./hill_shape {
  chamber_reach, height, lock_x, pound_left, pound_middle, pound_right, water_y, width,
}

const depth = 14

// A line up the hill, `drop` below the water, which climbs at each lock from `from` to `to` of the
// chamber's middle.
fn contour(drop: Int, from: Int, to: Int) -> Text {
  climbs = locks.map(lock => "H{lock_x(lock) + from} L{lock_x(lock) + to} {water_y(lock) + drop}")
  "M0 {water_y(0) + drop} {climbs.join(" ")} H{width}"
}

pub view Scenery(bare_locks: List<Lock>) {
  towpath = contour(-12, -chamber_reach - 16, -chamber_reach)
  bed = contour(depth, chamber_reach, chamber_reach)

  <g>
    <path class="bank" d="{towpath} V{height} H0 Z"/>
    <path class="towpath" d={towpath}/>
    for pound in 0..=lock_count {
      <rect
        class="water"
        x={pound_left(pound)}
        y={water_y(pound)}
        width={pound_right(pound) - pound_left(pound)}
        height={depth}
      />
    }
    <path class="earth" d="{bed} V{height} H0 Z"/>
    for lock in locks { <Chamber lock={lock} is_bare={bare_locks.has(lock)}/> }
    <path class="ink" d={bed}/>
    <Cafe/>
    for x in [690, 722, 1085, 1120, 1150] { <Tree x={x} y={520 - x / 6 + x % 7 * 3}/> }
    <Boat pound={bare_locks.first().map(lock => lock - 1) else lock_count}/>
  </g>
}

// A chamber with no keeper is drawn drained and crossed out, so that color isn't the only sign.
view Chamber(lock: Lock, is_bare: Bool) {
  <g
    class="chamber"
    class.bare={is_bare}
    data-lock="{lock}"
    transform="translate({lock_x(lock)} {water_y(lock)})"
  >
    <rect class="wall" x="-26" y="-14" width="52" height="52"/>
    if is_bare {
      <path class="gates" d="M-8 7 l16 16 m0 -16 l-16 16"/>
    } else {
      <rect class="water" x="-26" y="10" width="52" height="28"/>
    }
    <path class="gates" d="M-26 38 V-13 m3 1 l-19 -4 M26 38 V-13 m3 1 l-19 -4"/>
  </g>
}

view Boat(pound: Int) {
  <g class="boat" data-pound="{pound}" style.translate="{pound_middle(pound)}px {water_y(pound)}px">
    <rect class="cabin" x="-17" y="-13" width="30" height="9" rx="1.5"/>
    <path class="hull" d="M-23 -5 H18 L24 -7 Q23 2 17 4 H-20 Z M-12 -13 v-4 h3 v4 Z"/>
    for x in [-10, -2, 6] { <circle class="paper" cx={x} cy="-9" r="1.8"/> }
  </g>
}

view Cafe() {
  <g transform="translate({pound_middle(4)} 440)">
    <path class="paper outlined" d="M-38 0 V-34 H38 V0 Z"/>
    <path class="hull" d="M-44 -34 L-30 -52 H18 v-7 h7 v7 H30 L44 -34 Z M20 0 V-24 H32 V0 Z"/>
    <text x="-9" y="-12">"Café"</text>
    <path class="cabin" d="M48 -22 Q64 -38 80 -22 Z"/>
    <path class="ink" d="M64 -22 V0 M55 -9 H73 M-52 0 H88"/>
  </g>
}

view Tree(x: Int, y: Int) {
  <g transform="translate({x} {y})">
    <ellipse class="leaves outlined" cy="-26" rx="12" ry="15"/>
    <path class="ink" d="M0 0 V-28 M0 -17 l6 -6 M-7 0 H7"/>
  </g>
}
