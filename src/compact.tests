// Draws each block as `o`, with its links between them.
fn drawn(picture: Str) -> List<Text> {
  mask = Mask.parse(picture)
  forest = grow(mask)
  var lines = List<Text>()
  for row in 0..mask.rows {
    var blocks = "", below = ""
    for column in 0..mask.columns {
      block = Block { column, row }
      blocks.add(if forest.has(block) { "o" } else { " " })
      blocks.add(if forest.links_of(block).right { "-" } else { " " })
      below.add(if forest.links_of(block).down { "| " } else { "  " })
    }

    lines.push(blocks.trim_end())
    if row + 1 < mask.rows { lines.push(below.trim_end()) }
  }

  lines
}

test drawn {
  ""           => []
  "#.##"       => ["o   o-o"]
  "#.\n.#"     => ["o", "", "  o"]
  "..\n.#\n.#" => ["", "", "  o", "  |", "  o"]
}

test "the links in a narrow strip change sides" {
  expect drawn("########\n########") == [
    "o-o-o o-o o-o-o",
    "  | | | | | |",
    "o-o o-o o-o o-o",
  ]
}

test "a ring is left open in one place" {
  links = drawn("###\n#.#\n###").join("")
  expect links.count("-") + links.count("|") == 7
}
