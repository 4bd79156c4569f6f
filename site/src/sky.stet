// A panel of night sky, with the Southern Cross in it. It has no meteor, since any picture of one
// would suggest a color or a trail to someone who hasn't given their account yet.

// Each is (x, y, radius). The last two are the Pointers.
const southern_cross: [(Int, Int, F64)] = [
  (690, 34, 2.3), (672, 142, 2.8), (642, 82, 2.5), (724, 72, 1.8), (706, 102, 1.2),
  (540, 126, 2.6), (484, 150, 3.0),
]

const faint_star_count = 90

pub view Sky(children: view(), ...div) {
  <div class="sky dark" ...>
    <svg viewBox="0 0 800 190" preserveAspectRatio="xMaxYMin slice" aria-hidden="true">
      // Squares and cubes scatter the stars, and put them in the same places each time.
      for n in 0..faint_star_count {
        <circle cx={n * n * 37 % 797} cy={n * n * n * 13 % 191} r="0.6" opacity="0.{2 + n % 4}"/>
      }
      for i, star in southern_cross key i {
        <circle class="bright" cx={star.0} cy={star.1} r={star.2 * 0.7}/>
      }
    </svg>
    children()
  </div>
}
