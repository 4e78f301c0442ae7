// The drawings of characters, and the icons for everything else.
import icons { Icon }
import ../rules/scene { Emblem, Look, Thing, Tint }

pub table color_of(tint: Tint) -> Literal {
  :teal   => "#35c2b0"
  :red    => "#ec6a5e"
  :gold   => "#e8b64c"
  :violet => "#a884f0"
  :blue   => "#62a8f5"
  :green  => "#7cc55c"
}

// A character whose feet are at the origin, and who faces right. `stride` swings from -1 to 1.
pub view Figure(character: Thing, stride: F64 = 0.0) {
  color = color_of(character.tint)

  <ellipse rx="19" ry="5" fill="black" opacity="0.35"/>
  <path
    d="M-5-18L{-5.0 + stride * 8.0} -2M5-18L{5.0 - stride * 8.0} -2"
    stroke="#1b1a26"
    stroke-width="7"
    stroke-linecap="round"
  />
  <g transform="translate(0 {-3.0 * stride.abs()})">
    <path d="M-11-50h22l7 33q-18 7-36 0z" fill={color}/>
    <path d="M-11-50h7l-5 36q-5-1-9-3z" fill="black" opacity="0.18"/>
    <path d="M-15-30h30" stroke="#2a1c14" stroke-width="4"/>
    <circle cy="-62" r="15" fill="#f2c9a0"/>
    <circle cx="2" cy="-61" r="1.9" fill="#1b1a26"/>
    <circle cx="10" cy="-61" r="1.9" fill="#1b1a26"/>
    <Headwear look={character.look} color={color}/>
  </g>
}

view Headwear(look: Look, color: Literal) {
  match look {
    :hood => <path d="M17-65c-3-19-26-20-40-11l6 7c-3 10 0 20 10 23-5-15 2-26 24-19z" fill={color}/>
    :helmet => {
      <path d="M-2-79c-4-12-16-10-19 2 6-4 10-3 13 1z" fill={color}/>
      <path d="M-17-53v-11a17 17 0 0 1 34-2h-23v13z" fill="#b9c2d4"/>
    }
    :wizard => {
      <path d="M-7-56q11 4 21-1q0 16-9 22q-10-7-12-21z" fill="#ecebf5"/>
      <path d="M-24-67q24 4 48 0l-11-6-9-22-17-7 5 11-6 18z" fill={color}/>
    }
    :crown => {
      <path d="M14-70c-10-13-32-8-32 10v18h11c-2-14 2-26 21-28z" fill="#e4e9f7"/>
      <path d="M-12-74l-2-15 8 6 6-10 6 10 8-6-2 15z" fill="#f0c350"/>
    }
    :cap => <path d="M-16-66a16 15 0 0 1 31-4l10 4z" fill={color}/>
  }
}

pub view ThingIcon(thing: Thing) {
  match thing.kind {
    :character => <svg class="portrait" viewBox="-26 -92 52 52" aria-hidden="true">
      <Figure character={thing}/>
    </svg>
    :door => <Icon name={icons.door_closed}/>
    :flag => <Icon name={icons.flag}/>
    :key_item | :supply => <Icon name={icon_of(thing.emblem)}/>
  }
}

fn icon_of(emblem: Emblem) -> icons.Drawing {
  match emblem {
    :key => icons.key_round
    :coins => icons.coins
    :map => icons.map
    :gem => icons.gem
    :potion => icons.flask_round
    :letter => icons.mail
    :sword => icons.sword
    :shield => icons.shield
  }
}
