// A dog's face, drawn from what she entered: its coat picks the shape, and its dirt adds the mud.
import ../rules/stops { Coat, Dirt, Dog, DogSize }

table zoom(size: DogSize) -> F64 {
  :small  => 0.64
  :medium => 0.77
  :large  => 0.9
  :giant  => 1.06
}

pub view Portrait(dog: Dog) {
  <svg class="portrait" viewBox="-32 -32 64 64" data-coat={dog.coat} aria-hidden="true">
    <g transform="scale({zoom(dog.size)})">
      <Head coat={dog.coat}/>
      <Mud dirt={dog.dirt}/>
      <path class="tongue" d="M-3 14v4a3 3 0 0 0 6 0v-4l-3-2z"/>
      <path class="mouth" d="M0 8v4M-6 13q3 3 6-1q3 4 6 1"/>
      <path class="feature" d="M-4.5 4q4.5-2.5 9 0q0 4-4.5 5.5q-4.5-1.5-4.5-5.5"/>
      for x in [-8, 8] {
        <circle class="feature" cx={x} cy="-4" r="2.6"/>
        <circle cx={x + 1} cy="-5" r="0.8" fill="white"/>
      }
    </g>
  </svg>
}

view Head(coat: Coat) {
  match coat {
    :smooth => {
      <path class="fur" d="M0-22c14 0 20 10 19 23c-1 13-8 21-19 21s-18-8-19-21c-1-13 5-23 19-23"/>
      <path class="pale" d="M-2-22h4l2 20q9 5 8 14q-2 10-12 10t-12-10q-1-9 8-14z"/>
      <path
        class="ears"
        d="M-10-21q-14-4-20 10q1 12 8 15q6-10 12-25M10-21q14-4 20 10q-1 12-8 15q-6-10-12-25"
      />
    }
    :wire => {
      <path class="fur" d="M-14-21h28l5 18v16h-38v-16z"/>
      <path class="ears" d="M-8-21l-11-7l-9 8l8 12zM8-21l11-7l9 8l-8 12z"/>
      <path
        class="pale"
        d="M0-1q16 1 21 20l-6-2l-1 9l-5-3l-3 7l-6-3l-6 3l-3-7l-5 3l-1-9l-6 2q5-19 21-20"
      />
      <path class="pale" d="M-2-8l-4-6l-11 6zM2-8l4-6l11 6z"/>
    }
    :long => {
      <ellipse class="fur" rx="18" ry="23"/>
      <ellipse class="pale" cy="11" rx="11" ry="11"/>
      <path
        class="ears"
        d="M-4-23q-22-3-25 24q-2 15 0 25l4-4l3 8l3-7l4 3q-4-36 11-49M4-23q22-3 25 24q2 15 0 25l-4-4l-3 8l-3-7l-4 3q4-36-11-49"
      />
    }
    :curly => {
      for (x, y) in [(-20, -7), (-23, 3), (-21, 13), (20, -7), (23, 3), (21, 13)] key x {
        <circle class="ears" cx={x} cy={y} r="8.5"/>
      }
      <ellipse class="fur" cy="1" rx="17" ry="21"/>
      for (x, y) in [(-11, -17), (-5, -23), (5, -23), (11, -17), (0, -16)] key x {
        <circle class="pale" cx={x} cy={y} r="7"/>
      }
      <ellipse class="pale" cy="11" rx="10" ry="10"/>
    }
    :double => {
      <path class="ears" d="M-22-8l0-23l17 12zM22-8l0-23l-17 12z"/>
      <path class="pale" d="M-19-14v-11l8 6zM19-14v-11l-8 6z"/>
      <path
        class="fur"
        d="M0-22q18 0 24 16l5 7l-4 1l5 9l-6 0l2 9l-7-1l-2 8l-7-2l-10 5l-10-5l-7 2l-2-8l-7 1l2-9l-6 0l5-9l-4-1l5-7q6-16 24-16"
      />
      <path class="pale" d="M0-1q3-13 10-11q9 4 9 17q-3 19-19 19t-19-19q0-13 9-17q7-2 10 11"/>
    }
  }
}

view Mud(dirt: Dirt) {
  if dirt != :tidy {
    <path class="mud" d="M10 4q4-3 6 0t0 6t-5-1t-1-5"/>
    <circle class="mud" cx="-11" cy="-14" r="2"/>
    <circle class="mud" cx="-14" cy="3" r="1.4"/>
  }
  if dirt == :muddy {
    <path class="mud" d="M0-21q10-2 16 5v7a2 2 0 0 1-4 0v-3q-2-2-4 0a2 2 0 0 1-4-1q-6-2-4-8"/>
    <path class="mud" d="M-17 9q5-3 8 2t2 8t-6 0t-4-10"/>
    <circle class="mud" cx="10" cy="18" r="2.2"/>
  }
}
