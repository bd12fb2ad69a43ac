// The picture of the salon. Its colors are in styles/scene.css.
import ./owner { Owner }
import ./poodle { Poodle }
import ./salon
import ./shelf { Rosette }

pub view Scene() {
  live tufts = salon.sentences.size.with_noun("tuft", "tufts")

  <div
    class="scene customer-{salon.customer.id}"
    class.finished={salon.is_finished}
    role="presentation"
    on.click={salon.look_away()}
  >
    <Speech/>
    <svg
      viewBox="0 0 900 600"
      preserveAspectRatio="xMidYMax meet"
      role="img"
      aria-label="{salon.customer.dog}, a poodle with {@tufts}"
    >
      <Room/>
      <Owner/>
      <Poodle/>
      if salon.verdict is some(verdict) and verdict.wins_rosette {
        <g class="prize won dye-{verdict.point.dye.name}" transform="translate(620 80) scale(2.1)">
          <Rosette/>
        </g>
      }
    </svg>
  </div>
}

view Speech() {
  if salon.verdict is some(verdict) {
    <p class="speech" role="status">
      <strong>"What she apparently meant"</strong>
      {verdict.opinion.join(" ")}
    </p>
  } else {
    // She repeats her order whenever there's no fresh cut to protest at.
    request = if salon.last_cut is none { salon.order?.request } else { none }
    remark = request else salon.customer.remark(salon.trim, salon.point)
    <p class="speech" key={remark}>{remark}</p>
  }
}

// The wall and the floor run on past the picture's edges, to fill a box of any shape.
view Room() {
  <rect class="wainscot" x="-1500" y="390" width="3900" height="140"/>
  <rect class="rail" x="-1500" y="384" width="3900" height="10"/>
  <rect class="floor" x="-1500" y="526" width="3900" height="80"/>
  <ellipse class="shadow" cx="560" cy="566" rx="270" ry="14"/>
  <ellipse class="shadow" cx="118" cy="567" rx="80" ry="9"/>
  <path class="table-legs" d="M 400 505 L 370 564 M 720 505 L 750 564"/>
  <rect class="table" x="310" y="491" width="500" height="22" rx="11"/>
}
