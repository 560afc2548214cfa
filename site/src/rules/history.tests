import ./design { blank }

test "past a thousand steps, only the oldest is forgotten" {
  codes = List.filled_by(1000, number => "{number}")
  var history = History { earlier: codes[..999], later: [] }
  history.record(blank())
  history.record(spiral())
  expect history.earlier == codes[1..999] + [design_code(blank()), design_code(spiral())]
}

test "whatever is saved reads back" (saved: Saved) { expect read_saved(saved_text(saved)) == saved }

test "no damage to the steps costs the board, or leaves a step that can't be played" (
  changes: List<(u8, u8)>,
) {
  alphabet = "0123456789ablr-.\",[]\n"
  code = design_code(spiral())
  saved = Saved { board: code, history: History { earlier: [code], later: [code] } }
  var text = saved_text(saved).into_bytes()
  start = (text.find('\n') else panic("the steps have no line")) + 1
  for (at, letter) in changes {
    text[start + at % (text.size - start)] = alphabet[letter % alphabet.size]
    found = read_saved(text.utf8_lossy()) else panic("the board was lost")
    expect found.board == code
    kept = found.history.checked()
    expect kept == found.history or kept == History()
    for step in kept.earlier + kept.later {
      expect read_design(step).board.layout.grid == full_grid
    }
  }
}
