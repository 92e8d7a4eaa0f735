// Finds the groups in some shapes that no center describes, and draws them with the evidence.
import spectral
import ./shapes { Point, Shape, distance }

const columns = 64
const rows = 28
const marks = "o#+*x%=@&~"

fn main() {
  for shape in [Shape.rings, Shape.spirals, Shape.uneven_blobs] {
    points = shape.points(600, seed: 1)
    network = spectral.link_by_distance(points, distance)
    suggestion = spectral.suggest_count(network, max_groups: 6)
    found = spectral.cluster(network, suggestion.count)

    Console.print("== {shape.name} ==\n{plot(points, found.labels)}\n")
    print_evidence(suggestion)
    for boundary in found.boundaries {
      (a, b) = boundary.groups
      conductance = boundary.cut.conductance().to_fixed(6)
      Console.print("Boundary between {mark(a)} and {mark(b)}: conductance {conductance}")
    }

    Console.print("")
  }
}

fn print_evidence(suggestion: spectral.Suggestion) {
  Console.print("{suggestion}")
  for gap in suggestion.gaps {
    note = if gap.ratio >= spectral.clear_ratio { "  clear" } else { "" }
    Console.print("  gap after {gap.count}: {gap.ratio.to_fixed(1).pad_start(6)}x{note}")
  }
}

fn mark(group: Size) -> Char { Char(marks[group % marks.size]) }

fn plot(points: [Point], labels: [Size]) -> Text {
  var grid = List.filled(rows, List.filled(columns, Text(" ")))
  for item, point in points {
    grid[cell(-point.y, rows)][cell(point.x, columns)] = "{mark(labels[item])}"
  }

  grid.map(row => Text(row.join("").trim_end())).filter(line => not line.is_empty()).join("\n")
}

fn cell(coordinate: F64, cells: Size) -> Int {
  ((coordinate + 1.0) / 2.0 * F64(cells)).to_int_clamped(0, cells - 1)
}
