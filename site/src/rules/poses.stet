// How the drawn interpreters move. These poses show how much space signing takes, and aren't signs
// of any language. Positions are in centimeters from the crown, outward and downward.
import ./needs { Needs }

// How far a fingertip can be from the middle of the palm.
pub const hand_radius = 10.5

pub table Handshape | fingers_up: Int {
  open              | 4
  two               | 2
  point             | 1
  fist              | 0
}

// `out` and `up` go from 0 to 1 across the signing space, so the hands use all that she allows.
data Reach { out: F64, up: F64, shape: Handshape }

fn Reach.new(out: F64, up: F64, shape: Handshape) -> Reach { Reach { out, up, shape } }

pub data Arm { elbow_x: F64, elbow_y: F64, hand_x: F64, hand_y: F64, shape: Handshape }

// The first pose touches the top and the side of the space, and is the one that's held while
// paused.
const sequence: List<(Reach, Reach)> = [
  (Reach(0.62, 1.0, :open), Reach(1.0, 0.42, :open)),
  (Reach(0.2, 0.32, :fist), Reach(0.18, 0.2, :fist)),
  (Reach(0.42, 0.74, :point), Reach(0.3, 0.14, :open)),
  (Reach(1.0, 0.4, :open), Reach(1.0, 0.4, :open)),
  (Reach(0.14, 0.36, :two), Reach(0.24, 0.28, :two)),
  (Reach(0.8, 0.56, :point), Reach(0.1, 0.2, :open)),
  (Reach(0.3, 0.2, :open), Reach(0.6, 0.66, :two)),
  (Reach(0.5, 0.44, :fist), Reach(0.5, 0.44, :fist)),
]

const poses_a_second = 1.8

pub fn signing(seconds: F64, wanted: Needs) -> (Arm, Arm) {
  beat = seconds * poses_a_second
  index = beat.floor().to_int_clamped(0, 1_000_000)
  (from, to) = (sequence[index % sequence.size], sequence[(index + 1) % sequence.size])
  part = beat - beat.floor()
  eased = part * part * (3.0 - 2.0 * part)
  (arm_for(blend(from.0, to.0, eased), wanted), arm_for(blend(from.1, to.1, eased), wanted))
}

pub const resting = Arm { elbow_x: 25.0, elbow_y: 62.0, hand_x: 7.0, hand_y: 72.0, shape: :fist }

fn blend(from: Reach, to: Reach, part: F64) -> Reach {
  Reach {
    out: from.out + (to.out - from.out) * part,
    up: from.up + (to.up - from.up) * part,
    shape: if part < 0.5 { from.shape } else { to.shape },
  }
}

fn arm_for(reach: Reach, wanted: Needs) -> Arm {
  edge = F64(wanted.signing_width_cm()) / 2.0
  lowest = F64(needs.body_height_cm) - hand_radius
  highest = hand_radius - F64(wanted.head_room)
  hand_x = reach.out * (edge - hand_radius)
  hand_y = lowest + reach.up * (highest - lowest)

  // The elbow swings out and up after the hand.
  lift = max(44.0 - hand_y, 0.0)
  elbow_x = min(22.0 + hand_x * 0.25 + lift * 0.12, edge - 5.0)
  Arm { elbow_x, elbow_y: 61.0 - lift * 0.8, hand_x, hand_y, shape: reach.shape }
}

// The hand points along the forearm. This is in degrees, clockwise from straight up.
pub fn Arm.hand_angle(self) -> F64 { (@hand_x - @elbow_x).atan2(@elbow_y - @hand_y) * 57.3 }
