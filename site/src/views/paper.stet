// A sheet of paper in any pose.
import ../drawing/pose { Facet, Pose }
import ../rules/geometry { Point }

pub view Paper(pose: Pose) {
  <g class="paper">
    for i, facet in pose.facets() key i {
      shape = polygon(facet.outline)
      matrix = facet.matrix.map(number => number.to_fixed(4)).join(" ")
      <path class="shadow" d={shape} transform="translate(0.07 0.11) matrix({matrix})"/>
      <path
        class="facet"
        d={shape}
        transform="matrix({matrix})"
        class.back={facet.shows_back()}
        style.--shade="{(facet.tilt * 28.0).round()}%"
      />
    }
  </g>
}

fn polygon(corners: [Point]) -> Text {
  "M{corners.map(corner => "{corner.x} {corner.y}").join("L")}Z"
}
