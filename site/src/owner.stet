// The customer, who stands beside the table and doesn't stop talking.
import ./salon

pub view Owner() {
  <g class="owner">
    <path class="stocking" d="M 92 470 V 556 M 136 470 V 556"/>
    <path class="shoe" d="M 82 550 h 20 q 16 6 16 16 h -36 Z M 126 550 h 20 q 16 6 16 16 h -36 Z"/>
    <path
      class="dress"
      d="M 114 236 C 40 240 34 340 36 490 Q 114 510 192 490 C 194 340 188 240 114 236 Z"
    />
    <path class="line" d="M 114 280 V 498"/>
    for y in [330, 372, 414] { <circle class="pearl" cx="126" cy={y} r="5"/> }
    <g class="gesture">
      <path class="sleeve-edge" d="M 162 282 Q 204 350 222 290"/>
      <path class="sleeve" d="M 162 282 Q 204 350 222 290"/>
      <path
        class="face"
        d="M 211 282 q -7 -14 3 -22 l 26 -15 q 8 -1 5 7 l -13 11 q 8 10 1 19 q -11 7 -22 0 Z"
      />
    </g>
    <path class="sleeve-edge" d="M 64 284 Q 28 356 84 366"/>
    <path class="sleeve" d="M 64 284 Q 28 356 84 366"/>
    <path class="line" d="M 68 402 Q 90 330 112 402"/>
    <path class="bag" d="M 58 398 h 64 l 6 46 h -76 Z"/>
    <circle class="face" cx="92" cy="366" r="12"/>
    <path class="pearls" d="M 84 248 Q 114 296 146 248"/>
    <Face/>
    <Hat/>
  </g>
}

view Face() {
  for i, (x, y) in [(70, 166), (64, 194), (76, 218), (160, 166), (164, 192)] key i {
    <circle class="hair" cx={x} cy={y} r="18"/>
  }
  <ellipse class="face" cx="118" cy="196" rx="44" ry="50"/>
  <ellipse class="rouge" cx="96" cy="212" rx="10" ry="7"/>
  <ellipse class="rouge" cx="150" cy="212" rx="7" ry="7"/>
  <circle class="lens" cx="106" cy="188" r="13"/>
  <circle class="lens" cx="141" cy="188" r="13"/>
  <circle class="pupil" cx="110" cy="188" r="4"/>
  <circle class="pupil" cx="145" cy="188" r="4"/>
  <path class="line" d="M 119 186 h 9 M 126 198 q 10 10 -2 13"/>
  <path class="line brows" d="M 95 170 q 10 -6 20 -2 M 132 168 q 10 -4 20 2"/>
  <ellipse class="mouth" cx="124" cy="226" rx="10" ry="7"/>
}

view Hat() {
  match salon.customer.id {
    "marrow" => <SunHat/>
    "ferry" => <SailorHat/>
    else => <FeatheredHat/>
  }
}

view FeatheredHat() {
  <path class="feather" d="M 92 130 C 50 120 34 84 40 56 C 76 66 100 96 92 130 Z"/>
  <path class="hat" d="M 76 150 C 72 92 156 88 158 146 Z"/>
  <path class="hatband" d="M 78 138 Q 116 128 156 134"/>
  <path class="hat" d="M 50 160 Q 112 128 184 152 Q 116 158 50 160 Z"/>
}

view SunHat() {
  <ellipse class="hat" cx="116" cy="146" rx="88" ry="15"/>
  <path class="hat" d="M 78 142 C 74 88 158 88 154 142 Q 116 150 78 142 Z"/>
  <path class="hatband" d="M 80 135 Q 116 143 152 135"/>
  for x in [84, 102, 120] { <circle class="feather" cx={x} cy="132" r="10"/> }
}

view SailorHat() {
  <circle class="feather" cx="108" cy="106" r="12"/>
  <path
    class="hat"
    d="M 76 156 L 74 142 C 30 124 90 110 116 112 C 150 110 200 122 158 140 L 158 152 Z"
  />
  <path class="hatband" d="M 77 150 Q 116 140 157 146"/>
}
