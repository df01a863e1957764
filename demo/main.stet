// Explains a seedling as a patchwork of known plant varieties. Each letter is a genetic marker.
import mosaic { Panel }

data Variety { name: Text, markers: Text }

const varieties: List<Variety> = [
  Variety { name: "Amber", markers: "ACGTTAGCATCGGATTACAG" },
  Variety { name: "Bramley", markers: "TCATGAGCTTAGCATGACTC" },
  Variety { name: "Clover", markers: "ACGTTACGATAGGTTGTCTC" },
  Variety { name: "Dunmore", markers: "TGATGTCGTACCCATGACTC" },
]

const seedling = "ACGTTAGCTTAGCAAGACTC"

fn names(rows: [Size]) -> Text { rows.map(row => varieties[row].name).join(" or ") }

// Prints part of a sequence in its own columns, with a label to the right.
fn print_part(markers: Str, start: Size, end: Size, label: Str) {
  Console.print(
    "  {".".repeat(start)}{markers[start..end]}{".".repeat(markers.size - end)}  {label}"
  )
}

fn main() {
  panel = Panel<u8>.new(varieties.map(variety => copy variety.markers.bytes))

  Console.print("Varieties")
  for variety in varieties { Console.print("  {variety.markers}  {variety.name}") }
  Console.print("Seedling\n  {seedling}")

  Console.print("Longest shared stretches")
  for found in panel.longest_matches(seedling) {
    print_part(seedling, found.start, found.end, names(found.rows))
  }

  Console.print("Mosaic")
  for piece in panel.explain(seedling) {
    label = match piece.source {
      :copied(rows) => names(rows)
      :new => "new"
    }

    print_part(seedling, piece.start, piece.end, label)
  }
}
