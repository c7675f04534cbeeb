// Draws what each yak carries. The origin is the top of its saddle.
import ./herd { Who }

// The part that hangs by ropes at the yak's side, and swings.
pub view HangingLoad(who: Who) {
  <path d="M-11 25L0 0 11 25" fill="none" stroke="#ecd6a4" stroke-width="2"/>
  <circle r="3" fill="#efb83c"/>
  match who {
    :pema => {
      <rect x="-17" y="23" width="34" height="28" rx="2" fill="#3f8259"/>
      <path d="M-17 28H17M-17 46H17" stroke="#e9c46a" stroke-width="2"/>
      <path d="M-7 42Q-7 31 7 32Q6 43-7 42Z" fill="#dcebc0"/>
    }
    :momo => {
      <Marigolds y={22}/>
      <Basket/>
    }
    :norbu => {
      <path d="M-14 20Q0 26 14 20L13 27Q23 50 11 52H-11Q-23 50-13 27Z" fill="#eee2cb"/>
      <path d="M-6 24Q-9 38-6 52M6 24Q9 38 6 52" fill="none" stroke="#9b6a48" stroke-width="3"/>
    }
    :dolma => {
      for x in [-9, 0, 9] { <ellipse cx={x} cy="23" rx="4.4" ry="6" fill="#fff8ea"/> }
      <Basket/>
    }
    :tashi => {
      <path d="M-12 27Q-26 50 0 51Q26 50 12 27Z" fill="#d27a3e"/>
      <rect x="-15" y="23" width="30" height="5" rx="2.5" fill="#eda765"/>
      <path
        d="M-10 34q-4 8 2 11"
        fill="none"
        stroke="#fbd9ae"
        stroke-width="2.4"
        stroke-linecap="round"
      />
    }
  }
}

// The part that rides on top, and hops when the deck drops.
pub view TopLoad(who: Who, is_flustered: Bool) {
  match who {
    :pema => {
      <rect x="-20" y="-12" width="38" height="13" rx="2" fill="#d9b36a"/>
      <rect x="-14" y="-23" width="27" height="11" rx="2" fill="#3f8259"/>
      <path d="M-7 1V-23M6 0V-23" stroke="#7a3a26" stroke-width="2"/>
    }
    :momo => <Marigolds y={-3}/>
    :norbu => {
      <rect x="-24" y="-17" width="44" height="19" rx="9" fill="#e2d2b4"/>
      <path d="M-12 2V-17M8 1V-17" stroke="#9b6a48" stroke-width="3"/>
    }
    :dolma => <Hen is_flustered={is_flustered}/>
    :tashi => {
      <path d="M-9-16Q0-36 9-16M10-6Q18-8 20-18" fill="none" stroke="#8c5426" stroke-width="3"/>
      <path d="M-14 1Q-16-19 0-19T14 1Z" fill="#dfa63a"/>
      <circle cy="-20" r="2.6" fill="#8c5426"/>
    }
  }
}

view Basket() {
  <path d="M-16 25H16L12 48H-12Z" fill="#a9702f"/>
  <path
    d="M-16 26H16M-14 34H14M-13 41H13M-6 26L-5 48M6 26L5 48"
    stroke="#e8c27e"
    stroke-width="1.8"
  />
}

view Marigolds(y: Int) {
  for x in [-10, 10, 0] {
    <circle
      cx={x}
      cy={y - 4 + x.abs() / 3}
      r="4.4"
      fill="#d9530f"
      stroke="#ffa81e"
      stroke-width="4.6"
    />
  }
}

view Hen(is_flustered: Bool) {
  <path d="M6-26q0-7 4-4q3-4 4 1q4 0 0 5Z" fill="#d92f25"/>
  <path d="M15-24L21-21 15-19Z" fill="#f3b927"/>
  <path d="M-19-23Q-8-20-4-15Q3-15 4-21A6 6 0 0 1 16-21Q19 1 0 1Q-17 1-19-23Z" fill="#b9582a"/>
  <circle cx="11.5" cy="-22" r="1.3" fill="#211815"/>
  <path class="wing" class.flapping={is_flustered} d="M6-11Q0 1-13-11Q-3-15 6-11Z" fill="#7f3417"/>
}
