// A puzzle that someone made in the workshop. All of it is in the address.
import ./mode { Mode }
import ./no_puzzle { NoPuzzle, damaged_link }
import ./play { Play }
import ./rules/codes { Unusable, read_puzzle }
import ./rules/puzzle { Puzzle }

pub const longest_title = 24

type Opened = playable(Puzzle) | refused(Unusable)

pub view SharedPuzzle(mode: Mode, title: Str, code: Str) {
  match open_link(title, code) {
    :playable(puzzle) => {
      <Play
        puzzle={puzzle}
        mode={mode}
        address={address_of(title, code)}
        caption="Made in the workshop"
        offers_link={true}
        tip="{task_in(mode)} A one that's dropped on a lit cell carries onward."
      >
        <a class="button primary" href="?workshop" autofocus>"Make your own"</a>
      </Play>
    }
    :refused(:garbled) => <NoPuzzle mode={mode} reason={damaged_link}/>
    :refused(:has_loop) => <NoPuzzle
      mode={mode}
      reason="A carry could circle forever on this board, so it can't be played."
    />
  }
}

table task_in(mode: Mode) -> Str {
  :picture => "Light the outlined cells, and no others."
  :numbers => "Bring each total to the goal under it."
}

fn address_of(title: Str, code: Str) -> Href {
  if title.is_empty() { "?shared={code}" } else { "?title={title}&shared={code}" }
}

fn open_link(title: Str, code: Str) -> Opened {
  name = if title.is_blank() or title.char_count() > longest_title { "Untitled" } else { title }
  :playable(read_puzzle(name, code) catch problem { return :refused(problem) })
}
