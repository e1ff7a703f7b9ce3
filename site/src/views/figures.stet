// The drawn people. Their drawings are measured in centimeters, from the crown of the head.
import ../rules/meeting { Interpreter, Person }
import ../rules/needs { Needs }
import ../rules/poses { Arm }

type Hairstyle = long | short | bun | curly | bob

data Look {
  skin: Literal,
  hair: Literal,
  shirt: Literal,
  hairstyle: Hairstyle,
  has_glasses: Bool = false,
}

const skins: List<Literal> = [
  "#c98f62", "#8d5a3b", "#f0c5a0", "#74462c", "#f3d2b3", "#d9a273", "#a56b43",
]

const hairs: List<Literal> = [
  "#241a17", "#17120f", "#8a4423", "#1d1614", "#33282b", "#4a3020", "#20140e",
]

const shirts: List<Literal> = ["#c8553d", "#3d6f9e", "#4f8a6b", "#e0a23b", "#7d5ba6", "#2f4858"]

const walls: List<Literal> = [
  "#e9dcc6", "#c9dde2", "#e8d0cd", "#d3e0c8", "#dad5e8", "#f0e4b8", "#cfd8dc", "#f2d9c0",
]

const hairstyles: List<Hairstyle> = [
  :long, :short, :bun, :curly, :bob, :short, :curly, :short, :long, :short,
]

fn look_of(person: Person) -> Look {
  Look {
    skin: skins[person % skins.size],
    hair: hairs[person % hairs.size],
    shirt: shirts[person % shirts.size],
    hairstyle: hairstyles[person % hairstyles.size],
    has_glasses: person % 4 == 1,
  }
}

// Interpreters wear plain clothes that contrast with their hands.
table interpreter_look(interpreter: Interpreter) -> Look {
  :maya => Look { skin: "#eab98f", hair: "#3a2219", shirt: "#16202c", hairstyle: :bob }
  :theo => Look { skin: "#a96f47", hair: "#17120f", shirt: "#e9eef0", hairstyle: :short }
}

pub fn wall_color(person: Person) -> Literal { walls[person % walls.size] }

pub view Portrait(person: Person, is_talking: Bool) {
  live look = look_of(person)

  <svg viewBox="-26 -9 52 54" preserveAspectRatio="xMidYMax meet" aria-hidden="true">
    <Room variant={person % 3}/>
    <path d="M-21 46 Q-21 32 -8 30.5 H8 Q21 32 21 46 Z" fill={@look.shirt}/>
    <Head look={@look} is_talking={is_talking}/>
  </svg>
}

// The furniture lies outside the portrait's frame, so it only shows in a wide tile.
view Room(variant: Int) {
  <g opacity="0.55" transform={if variant == 1 { "scale(-1 1)" } else { "scale(1 1)" }}>
    <rect x="-52" y="-2" width="21" height="24" rx="1.5" fill="#fff"/>
    if variant == 2 {
      <path d="M-49 19 l6 -11 l4 6 l2 -3 l3 8 Z" fill="#7f9fb0"/>
    } else {
      <path d="M-41.5 -2 v24 M-52 10 h21" stroke="#9fb3bb" stroke-width="0.9"/>
    }
    <path
      d="M41 36 Q30 28 33 17 Q41 24 41 36 Q37 20 43 10 Q47 22 41 36 Q44 24 52 21 Q51 32 41 36"
      fill="#4f8a6b"
    />
    <path d="M36 35 h10 l-1.5 10 h-7 Z" fill="#b9714f"/>
  </g>
}

view Head(look: Look, is_talking: Bool) {
  <g fill={look.hair}>
    match look.hairstyle {
      :long => <path d="M-12 13 A12 13 0 0 1 12 13 L13 33 H-13 Z"/>
      :bob => <path d="M-12 13 A12 13 0 0 1 12 13 L12.5 25 Q0 29 -12.5 25 Z"/>
      :bun => <circle cy="-1" r="4.8"/>
      :curly => <circle cy="9.5" r="13"/>
      :short => {}
    }
  </g>
  <g fill={look.skin}>
    <path d="M-4 22 V30 Q-5 35 0 35.5 Q5 35 4 30 V22 Z"/>
    <path d="M-4 22 V26.5 Q0 29.5 4 26.5 V22 Z" fill="#000" opacity="0.14"/>
    <rect x="-11.2" y="13" width="22.4" height="4.6" rx="2.3"/>
    <ellipse cy="14" rx="9.7" ry="12"/>
  </g>
  <path d="M-10.2 14 C-12.5 -4.6 12.5 -4.6 10.2 14 Q9 8.5 4 6 Q-2 9 -8 8.6 Z" fill={look.hair}/>
  <g fill="#221713">
    <ellipse cx="-3.8" cy="14.4" rx="1" ry="1.25"/>
    <ellipse cx="3.8" cy="14.4" rx="1" ry="1.25"/>
  </g>
  <g fill="none" stroke="#221713" stroke-width="0.65" stroke-linecap="round">
    <path d="M-5.8 11.4 q2 -1.2 3.8 -0.2 M5.8 11.4 q-2 -1.2 -3.8 -0.2"/>
    <path d="M-0.9 18 q0.9 0.7 1.8 0" opacity="0.5"/>
    if look.has_glasses {
      <circle cx="-3.9" cy="14.6" r="3"/>
      <circle cx="3.9" cy="14.6" r="3"/>
      <path d="M-0.9 14.2 h1.8"/>
    }
    if not is_talking { <path d="M-3 20.7 q3 2.4 6 0"/> }
  </g>
  if is_talking {
    <path class="mouth" d="M-3 20.2 h6 q-0.4 3.4 -3 3.4 t-3 -3.4" fill="#5c2220"/>
  }
}

pub view SignerFigure(interpreter: Interpreter, arms: (Arm, Arm), wanted: Needs) {
  live look = interpreter_look(interpreter)

  <SigningSpace wanted={wanted} class="figure">
    <path d="M-16 80 L-20 39 Q-20 32 -8 30.5 H8 Q20 32 20 39 L16 80 Z" fill={@look.shirt}/>
    <Head look={@look} is_talking={false}/>
    <g transform="scale(-1 1)"><Limb arm={arms.0} look={@look}/></g>
    <Limb arm={arms.1} look={@look}/>
  </SigningSpace>
}

pub view SigningOutline(wanted: Needs) {
  live width = wanted.signing_width_cm()

  <SigningSpace wanted={wanted} class="signing-space">
    <rect
      x={-@width / 2}
      y={-wanted.head_room}
      width={@width}
      height={wanted.signing_height_cm()}
      rx="3"
    />
  </SigningSpace>
}

// The drawing is exactly her signing space, and is scaled to fit, so no tile crops it.
view SigningSpace(wanted: Needs, children: view(), ...svg) {
  live width = wanted.signing_width_cm()

  <svg
    viewBox="{-@width / 2} {-wanted.head_room} {@width} {wanted.signing_height_cm()}"
    preserveAspectRatio="xMidYMax meet"
    aria-hidden="true"
    ...
  >
    children()
  </svg>
}

view Limb(arm: Arm, look: Look) {
  <g stroke-linecap="round">
    <line x1="16" y1="37.5" x2={arm.elbow_x} y2={arm.elbow_y} stroke={look.shirt} stroke-width="9"/>
    <line
      x1={arm.elbow_x}
      y1={arm.elbow_y}
      x2={arm.hand_x}
      y2={arm.hand_y}
      stroke={look.skin}
      stroke-width="5.4"
    />
    <g
      class="hand"
      transform="translate({arm.hand_x} {arm.hand_y}) rotate({arm.hand_angle()})"
      stroke={look.skin}
      stroke-width="2"
    >
      <rect x="-3.2" y="-2.8" width="6.4" height="6" rx="2" fill={look.skin}/>
      for finger in 0..4 {
        root = F64(finger) * 2.1 - 3.15
        if finger < arm.shape.fingers_up {
          <line x1={root} y1="-2" x2={root * 1.5} y2={root.abs() * 0.55 - 9.8}/>
        } else {
          <line x1={root} y1="-2" x2={root} y2="-4"/>
        }
      }
      <line x1="-3" y1="1.8" x2={if arm.shape == :open { -7.4 } else { -4.8 }} y2="-1.4"/>
    </g>
  </g>
}
