import icons { Icon }
import widgets/shortcuts { Command }
import widgets/tooltips
import ./commands { Action }
import ./help { Help }
import ./mode { Mode }
import ./sound

// On the front page, following the page's name changes no address, so that screen watches this.
pub var name_presses = 0

fn hear_name(event: PointerEvent) {
  // With one of these keys, the link opens somewhere else.
  if not (event.ctrl or event.meta or event.shift or event.alt) { @name_presses += 1 }
}

// Each screen draws its own frame, since only the outermost element hears every key. The header's
// links lead to `mode`, and the help explains that mode and lists `keys`.
pub view Frame(title: Str, mode: Mode, keys: List<Command<Action>>, children: view(), ...div) {
  var shows_help = false

  <div class="page dark" ...>
    <title>"{title} · Carry the One"</title>
    <header>
      <a class="name" href={mode.front_page()} on.click={hear_name(event)}>
        <span class="logo" aria-hidden="true">"1"</span>"Carry the One"
      </a>
      <nav>
        <NavLink href={mode.link("?gallery")} label="Puzzles">
          <Icon name={icons.layout_grid}/>
        </NavLink>
        <NavLink href={mode.link("?lucky=tricky")} label="Lucky dip">
          <Icon name={icons.dices}/>
        </NavLink>
        <NavLink href="?workshop" label="Workshop"><Icon name={icons.wrench}/></NavLink>
        <button
          class="ghost"
          aria-label="Sound"
          data-tip="Sound"
          aria-pressed={sound.is_on}
          on.click={sound.toggle()}
        >
          <Icon name={if sound.is_on { icons.volume_2 } else { icons.volume_x }}/>
        </button>
        <button
          class="ghost"
          aria-label="How to play"
          data-tip="How to play"
          on.click={@shows_help = true}
        >
          <Icon name={icons.circle_question_mark}/>
        </button>
      </nav>
    </header>
    children()
    if @shows_help {
      <Help mode={mode} keys={keys} on.close={@shows_help = false}/>
    }
    <tooltips.Tooltips/>
  </div>
}

view NavLink(label: Str, children: view(), ...a) {
  <a class="button ghost" aria-label={label} ...>
    children()
    <span class="wide-only">{label}</span>
  </a>
}
