// Each screen draws its own frame, since only the outermost element hears every key.
pub view Frame(children: view(), ...div) {
  <div class="page dark" ...>
    <header>
      <a class="name" href="./"><span class="logo" aria-hidden="true">"1"</span>"Carry the One"</a>
    </header>
    children()
  </div>
}
