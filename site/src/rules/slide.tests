import random { Rng }
import ./board { Loop }
import ./codes { Unusable, design_code, read_design }
import ./grid { opposite }
import ./helpers { any_board, any_lights }

fn any_design(edit rng: Rng) -> Design {
  loop {
    board = any_board(edit rng)
    if board.layout.grid == full_grid {
      return Design { board, lit: any_lights(board, 0.5, edit rng) }
    }
  }
}

// A plain model, which cuts a design's code apart and moves one end of it to the other.
fn slid_code(code: Str, direction: Direction) -> Text {
  (cells, pipes) = code.cut('.')
  rows = cells.split('-').list().map(row => "{row}")
  (moved, new_rows) = match direction {
    :left => (rows.map(row => row[1..] + row[..1]), "0123456")
    :right => (rows.map(row => row[6..] + row[..6]), "0123456")
    :up => (rows[1..] + rows[..1], "6012345")
    :down => (rows[6..] + rows[..6], "1234560")
  }

  var result = moved.join("-") + "."
  for c in (pipes else "").bytes {
    result.push(if c.is_digit() { new_rows[c - '0'] } else { c })
  }

  result
}

test "a slide matches a plain model, and the opposite one takes it back" (seed: u32) {
  var rng = random.new(seed)
  design = any_design(edit rng)
  for direction in Direction.all {
    expected = slid_code(design_code(design), direction)
    after = slid(design, direction) catch Loop(_) {
      expect read_design(expected) fails Unusable.has_loop
      continue
    }

    expect design_code(after) == expected
    expect slid(after, opposite(direction)) == design
  }
}

test "bends or pipes that would close a loop as they come round the edge can't slide" {
  (code, direction) = each(
    ("8000004-4000008-0000000-0000000-0000000-0000000-0000000.", Direction.right),
    ("8400000-0000000-0000000-0000000-0000000-0000000-4800000.", Direction.up),
    ("8000000-0000000-0000000-0000000-0000000-0000000-4000000.0r6r", Direction.down),
  )
  expect slid(read_design(code), direction) fails Loop { .. }
}
