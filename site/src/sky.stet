// A panel of night sky, with the Southern Cross in it. It has no meteor, since any picture of one
// would suggest a color or a trail to someone who hasn't given their account yet.

// Each is (x, y, radius). The last two are the Pointers.
const southern_cross: [(Int, Int, F64)] = [
  (220, 14, 2.3), (202, 122, 2.8), (172, 62, 2.5), (254, 52, 1.8), (236, 82, 1.2),
  (70, 106, 2.6), (14, 130, 3.0),
]

const faint_star_count = 70

pub view Sky(children: view(), ...div) {
  <div class="sky dark" ...>
    <svg class="faint" aria-hidden="true">
      // Squares and cubes scatter the stars, and put them in the same places each time.
      for n in 0..faint_star_count {
        (x, y) = ((n * n * 37 + n * 11) % 101, (n * n * n * 13 + 5) % 107)
        <circle cx="{x}%" cy="{y}%" r="0.9" opacity="0.{2 + n % 3}"/>
      }
    </svg>
    <svg class="cross" viewBox="0 0 270 144" aria-hidden="true">
      for i, star in southern_cross key i { <circle cx={star.0} cy={star.1} r={star.2}/> }
    </svg>
    children()
  </div>
}
