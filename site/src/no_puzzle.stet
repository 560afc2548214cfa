import ./commands { puzzle_commands }
import ./frame { Frame }
import ./mode { Mode }

pub const damaged_link = "This link is damaged. It may have been cut short."

pub view NoPuzzle(mode: Mode, reason: Str) {
  <Frame title="No such puzzle" mode={mode} keys={puzzle_commands(mode)}>
    <main class="flow narrow">
      <h1>"That doesn't add up"</h1>
      <p>{reason}</p>
      <p><a class="button primary" href={mode.link("?gallery")}>"Choose a puzzle"</a></p>
    </main>
  </Frame>
}
