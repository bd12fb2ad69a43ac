// The dog under the coat.
import ./tufts { Tufts }

pub view Poodle() {
  <g class="poodle">
    <BareDog/>
    <Tufts/>
  </g>
}

// There's much less dog under there than anyone expects.
view BareDog() {
  <Limb is_far={true} d="M 412 330 L 392 400 L 388 480 L 370 482"/>
  <Limb is_far={true} d="M 680 310 L 650 370 L 668 420 L 662 480 L 644 482"/>
  <Limb d="M 712 284 Q 770 240 806 134"/>
  <path
    class="skin"
    d={
      "M 352 176 C 370 220 372 262 380 300 C 388 362 450 376 510 358 C 570 340 610 316 660 322"
        + " C 700 330 736 320 728 288 C 722 262 690 258 650 264 C 580 274 500 268 458 250"
        + " C 424 232 408 190 396 146 Z"
    }
  />
  <Limb d="M 452 326 L 462 400 L 464 480 L 446 482"/>
  <Limb d="M 698 304 L 700 362 L 746 412 L 744 480 L 726 482"/>
  <circle class="skin-patch" cx="451" cy="320" r="24"/>
  <circle class="skin-patch" cx="696" cy="298" r="22"/>
  <path class="ribs" d="M 500 304 q 8 16 2 32 M 522 302 q 8 14 2 28 M 544 300 q 7 12 2 24"/>
  <path class="collar" d="M 362 208 Q 388 214 410 196"/>
  <circle class="tag" cx="372" cy="222" r="8"/>
  <Head/>
}

// A limb is a thick line, drawn over a thicker one that outlines it.
view Limb(d: Str, is_far: Bool = false) {
  <path class="limb-edge" d={d}/>
  <path class="limb" class.far={is_far} d={d}/>
}

view Head() {
  <path class="tongue" d="M 284 184 q -4 26 12 26 q 14 0 10 -26 Z"/>
  <path
    class="skin"
    d={
      "M 312 136 C 316 96 392 92 400 140 C 404 176 374 194 340 190 C 310 190 276 190 260 182"
        + " C 248 174 250 158 264 154 C 282 150 300 146 312 136 Z"
    }
  />
  <path class="skin ear" d="M 378 124 C 410 116 424 170 412 196 C 392 208 374 170 378 124 Z"/>
  <ellipse class="nose" cx="257" cy="162" rx="12" ry="10"/>
  <path class="line" d="M 270 178 Q 304 184 326 170"/>
  <ellipse class="blush" cx="348" cy="170" rx="12" ry="7"/>
  <g class="eye">
    <circle class="eye-white" cx="335" cy="143" r="12"/>
    <circle class="pupil" cx="332" cy="144" r="6.5"/>
  </g>
}
