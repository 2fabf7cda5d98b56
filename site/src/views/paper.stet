// A sheet of paper in any pose. Its holes are given where they are on the flat sheet.
import ../drawing/pose { Pose }
import ../drawing/shapes { paper_path }
import ../rules/cutting { Cut }

pub view Paper(pose: Pose, holes: [Cut] = []) {
  <g class="paper">
    for i, facet in pose.facets() key i {
      shape = paper_path(facet.outline, holes)
      matrix = facet.matrix.map(number => number.to_fixed(4)).join(" ")
      <path class="shadow" d={shape} transform="translate(0.07 0.11) matrix({matrix})"/>
      <path
        class="facet"
        d={shape}
        transform="matrix({matrix})"
        class.back={facet.shows_back()}
        style.--shade="{(facet.tilt * 28.0).round()}%"
      />
    }
  </g>
}
