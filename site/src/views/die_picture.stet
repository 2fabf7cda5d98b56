// A die's shape, as it's drawn on its button and beside a hint that names it.
import ../drawing/shapes { die_path }
import ../rules/cutting { Die }
import ../rules/geometry { Point }

pub view DiePicture(die: Die) {
  <svg viewBox="-1.1 -1.1 2.2 2.2" aria-hidden="true">
    <path d={die_path(die, Point { x: 0, y: 0 })}/>
  </svg>
}
