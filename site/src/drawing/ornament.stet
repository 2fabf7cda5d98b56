// A snowflake by itself, without the sheet that it was cut from.
import markup
import ../rules/cutting { Cut }
import ../rules/geometry { cells }
import ./shapes { holes_path }

// A viewBox that has the snowflake in its middle, which its sheet may not.
pub fn view_box(holes: [Cut]) -> Text {
  count = max(holes.size, 1)
  (x, y) = (holes.sum(hole => hole.spot.x) / count, holes.sum(hole => hole.spot.y) / count)
  reach = holes.map(hole => max((hole.spot.x - x).abs(), (hole.spot.y - y).abs())).max() else cells
  "{x - reach - 3} {y - reach - 3} {2 * reach + 6} {2 * reach + 6}"
}

pub fn svg_file(holes: [Cut]) -> Html {
  """
    <svg xmlns="http://www.w3.org/2000/svg" viewBox="{view_box(holes)}" width="800" height="800">
    <rect x="-24" y="-24" width="72" height="72" fill="#1b3563"/>
    <path d="{holes_path(holes)}" fill="white"/>
    </svg>
    """
}
