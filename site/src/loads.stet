// Draws what each yak carries. The origin is the top of its saddle.
import ./herd { Who }

// The part that hangs by ropes at the yak's side, and swings. Its piece is the last to go.
pub view HangingLoad(who: Who, count: Int) {
  <path d="M-11 25L0 0 11 25" fill="none" stroke="#ecd6a4" stroke-width="2"/>
  <circle r="3" fill="#efb83c"/>
  match who {
    :dolma => {
      for i in 0..count {
        <g transform="translate({10 * i - 10} 28) scale(0.5)"><Goods who={who}/></g>
      }
      <Basket/>
    }
    :momo => {
      if count > 0 { <g transform="translate(0 38)"><Goods who={who}/></g> }
      <Basket/>
    }
    else => if count > 0 { <g transform="translate(0 51)"><Goods who={who}/></g> }
  }
}

// The part that rides on top, and hops when the deck drops.
pub view TopLoad(who: Who, count: Int, is_flustered: Bool) {
  if who == :dolma {
    <Hen is_flustered={is_flustered}/>
  } else {
    for i in 1..count {
      <g transform="translate({28 * i - 44} {3 - 2 * i}) scale(0.66)"><Goods who={who}/></g>
    }
  }
}

// One piece, which stands on the origin and is about 34 wide and 30 high.
pub view Goods(who: Who) {
  <g class="goods">
    match who {
      :pema => {
        <rect x="-17" y="-28" width="34" height="28" rx="2" fill="#3f8259"/>
        <path d="M-17-23H17M-17-5H17" stroke="#e9c46a" stroke-width="2"/>
        <path d="M-7-9Q-7-20 7-19Q6-8-7-9Z" fill="#dcebc0"/>
      }
      :momo => {
        <path d="M3 0L-10-18M0 0V-22M-3 0L10-18" stroke="#3f8259" stroke-width="3.4"/>
        for x in [-10, 10, 0] {
          <circle
            cx={x}
            cy={x.abs() / 2 - 23}
            r="5"
            fill="#d9530f"
            stroke="#ffa81e"
            stroke-width="5"
          />
        }
      }
      :norbu => {
        <path
          d="M-14-31Q0-25 14-31L13-24Q23-2 11 0H-11Q-23-2-13-24Z"
          fill="#eee2cb"
          stroke="#9b6a48"
        />
        <path d="M-6-27Q-9-13-6 0M6-27Q9-13 6 0" fill="none" stroke="#9b6a48" stroke-width="3"/>
      }
      :dolma => {
        <path
          d="M0-30C8-30 12-18 12-12A12 12 0 0 1-12-12C-12-18-8-30 0-30Z"
          fill="#fff8ea"
          stroke="#9d8767"
          stroke-width="1.6"
        />
      }
      :tashi => {
        <path d="M-12-24Q-26-1 0 0Q26-1 12-24Z" fill="#d27a3e"/>
        <rect x="-15" y="-28" width="30" height="5" rx="2.5" fill="#eda765"/>
        <path
          d="M-10-17q-4 8 2 11"
          fill="none"
          stroke="#fbd9ae"
          stroke-width="2.4"
          stroke-linecap="round"
        />
      }
    }
  </g>
}

view Basket() {
  <path d="M-16 25H16L12 48H-12Z" fill="#a9702f"/>
  <path
    d="M-16 26H16M-14 34H14M-13 41H13M-6 26L-5 48M6 26L5 48"
    stroke="#e8c27e"
    stroke-width="1.8"
  />
}

view Hen(is_flustered: Bool) {
  <path d="M6-26q0-7 4-4q3-4 4 1q4 0 0 5Z" fill="#d92f25"/>
  <path d="M15-24L21-21 15-19Z" fill="#f3b927"/>
  <path d="M-19-23Q-8-20-4-15Q3-15 4-21A6 6 0 0 1 16-21Q19 1 0 1Q-17 1-19-23Z" fill="#b9582a"/>
  <circle cx="11.5" cy="-22" r="1.3" fill="#211815"/>
  <path class="wing" class.flapping={is_flustered} d="M6-11Q0 1-13-11Q-3-15 6-11Z" fill="#7f3417"/>
}
