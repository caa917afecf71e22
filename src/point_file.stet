// The point file, in the PNEZD order that CAD programs import, with no header.
import csv
import ./geometry { Vector, length_text }
import ./network { Point }
import ./rays
import ./reduction { Reduction }

pub fn text(reduced: Reduction) -> Text {
  // It has one row for each point, and nothing else.
  claim result == reduced.network.points.entry_list()
    .flat_map(each => line(row(reduced, each.key, each.value)))

  var writer = csv.Writer.for_programs(',', line_ending: :lf)
  for name, point in reduced.network.points { writer.write_row(row(reduced, name, point)) }
  writer.take_text()
}

spec fn line(cells: [Text]) -> [u8] { csv.format_row(cells, cells.size, ',') + ['\n'] }

fn row(reduced: Reduction, name: Str, point: Point) -> List<Text> {
  // It gives the point's name and its final position.
  claim rays.place(reduced.rays, point.source) is some(final)
    and result.size == 5
    and result[0] == name
    and result[1] == length_text(final.north)
    and result[2] == length_text(final.east)
    and (if final.up is some(up) { result[3] == length_text(up) } else { result[3] == "" })
    and result[4] == point.description

  position = reduced.position(point)
  elevation = position.up.map(up => length_text(up)) else ""
  [name, length_text(position.north), length_text(position.east), elevation, point.description]
}
