// The point file, in the PNEZD order that CAD programs import, with no header.
import csv
import ./geometry { length_text }
import ./reduction { Reduction }

pub fn text(reduced: Reduction) -> Text {
  var writer = csv.Writer.for_programs(',', line_ending: :lf)
  for name, point in reduced.network.points {
    position = reduced.position(point)
    elevation = position.up.map(up => length_text(up)) else ""
    writer.write_row([
      name,
      length_text(position.north),
      length_text(position.east),
      elevation,
      point.description,
    ])
  }

  writer.take_text()
}
