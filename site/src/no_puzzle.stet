import ./frame { Frame }

pub const damaged_link = "This link is damaged. It may have been cut short."

pub view NoPuzzle(reason: Str) {
  <Frame title="No such puzzle">
    <main class="flow narrow">
      <h1>"That doesn't add up"</h1>
      <p>{reason}</p>
      <p><a class="button primary" href="?gallery">"Choose a puzzle"</a></p>
    </main>
  </Frame>
}
