// A rosette for each point that the story on the table can come to.
import ./fluff
import ./prizes
import ./salon
import ./verdict { short_tale }

pub view Shelf() {
  live slants = salon.customer.morals.map(it => it.slant)

  <div class="shelf">
    <p>
      if @slants.all(it => prizes.has_rosette(it)) {
        "Best in show! You've heard everything that she could have meant."
      } else {
        "Get down to {short_tale} tufts and keep the tip of the tail. Each ending wins a rosette."
      }
    </p>
    <ul aria-label="Rosettes">
      for slant in @slants key slant.name {
        <li class="dye-{slant.dye.name}" class.won={prizes.has_rosette(slant)}>
          <svg
            viewBox="-30 -30 60 80"
            role="img"
            aria-label={if prizes.has_rosette(slant) { "Won" } else { "Not won yet" }}
          >
            <Rosette/>
          </svg>
          {slant.label}
        </li>
      }
    </ul>
  </div>
}

pub view Rosette() {
  <g class="rosette">
    <path
      class="ribbon"
      d="M -14 10 L -22 46 L -11 41 L -3 48 L 0 24 L 3 48 L 11 41 L 22 46 L 14 10 Z"
    />
    <path class="frill" d={fluff.outline(24.0, 7)}/>
    <circle class="boss" r="13"/>
    <path
      class="star"
      d="M 0 -9 L 2.6 -3 L 8.6 -2.8 L 4 1.4 L 5.3 7.3 L 0 4 L -5.3 7.3 L -4 1.4 L -8.6 -2.8 L -2.6 -3 Z"
    />
  </g>
}
