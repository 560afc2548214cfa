// The two ways to play a puzzle. The address holds the one that's chosen.
import router

pub table Mode | title: Str {
  picture      | "Picture"
  numbers      | "Numbers"
}

// Returns none if the link is damaged.
pub fn mode_in_address() -> Mode? {
  word = router.query("by") else return Mode.picture
  if word == "numbers" { Mode.numbers } else { none }
}

// The address `to`, which has a query, in this mode.
pub fn Mode.link(self, to: Href) -> Href {
  if self == :numbers { "{to}&by=numbers" } else { to }
}

pub fn Mode.front_page(self) -> Href {
  if self == :numbers { "?by=numbers" } else { "./" }
}

// `address` is this screen's own, in Picture.
pub view ModeSwitch(mode: Mode, address: Href) {
  fn choose(choice: Mode) {
    if choice == mode { return }
    router.replace(choice.link(address))

    // The screen starts over, and this button with it.
    Window.focus("mode-{choice.name}")
  }

  <div class="modes segmented" role="group" aria-label="Mode">
    for choice in Mode.all {
      <button id="mode-{choice.name}" aria-pressed={choice == mode} on.click={choose(choice)}>
        {choice.title}
      </button>
    }
  </div>
}
