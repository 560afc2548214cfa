// A button with an icon, whose label is left out on a narrow screen.
pub view ToolButton(label: Str, children: view(), ...button) {
  <button type="button" class="ghost" aria-label={label} ...>
    children()
    <span class="wide-only">{label}</span>
  </button>
}
