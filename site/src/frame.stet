import icons { Icon }

// Each screen draws its own frame, since only the outermost element hears every key.
pub view Frame(title: Str, children: view(), ...div) {
  <div class="page dark" ...>
    <title>"{title} · Carry the One"</title>
    <header>
      <a class="name" href="./"><span class="logo" aria-hidden="true">"1"</span>"Carry the One"</a>
      <nav>
        <NavLink href="?gallery" label="Puzzles"><Icon name={icons.layout_grid}/></NavLink>
      </nav>
    </header>
    children()
  </div>
}

view NavLink(label: Str, children: view(), ...a) {
  <a class="button ghost" aria-label={label} ...>
    children()
    <span class="wide-only">{label}</span>
  </a>
}
