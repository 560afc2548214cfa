import ./mode { Mode, ModeSwitch }
import ./rules/game { Game }
import ./rules/grid { Lights }
import ./thumbnail { Thumbnail }

// What to draw, and how it's going.
pub view Brief(
  game: Game,
  picture: read Lights?,
  mode: Mode,
  address: Href,
  caption: Str,
  tip: Str,
  children: view(),
) {
  puzzle = game.puzzle

  <section class="brief">
    <header>
      <p class="eyebrow">{caption}</p>
      <h1>{puzzle.title}</h1>
    </header>
    <ModeSwitch mode={mode} address={address}/>
    <p class="tip">{tip}</p>
    if picture is some(target) {
      <div class="target">
        <Thumbnail grid={puzzle.grid()} lit={target} label="The picture to draw"/>
      </div>
    }
    <dl>
      <div>
        <dt class="eyebrow">"Drops"</dt>
        <dd id="drops" class.over={game.drops.size > puzzle.par()}>
          <span key={game.drops.size}>"{game.drops.size}"</span>
        </dd>
      </div>
      <div><dt class="eyebrow">"Par"</dt><dd id="par">"{puzzle.par()}"</dd></div>
    </dl>
    children()
  </section>
}
