import widgets/dialog
import widgets/shortcuts
import ../state/commands
import ../state/files

pub view Help(on.close) {
  <dialog.Dialog class="help" aria-label="How it works" on.close={on.close()}>
    <h2>"How it works"</h2>
    <ol>
      <li>
        <strong>"Lay out the print."</strong>
        " Trace each shape of the artist's drawing, give it an ink, and drag the list to say which lie on top. The shapes are sorted onto stencils as you go."
      </li>
      <li>
        <strong>"Mend the weak spots."</strong>
        " The page proposes bridges and wider strips. No outline changes until the artist approves."
      </li>
      <li>
        <strong>"Cut the stencils"</strong>
        " from full-size patterns, which all have the same alignment marks."
      </li>
      <li><strong>"Print"</strong>" in the order given, and the right shapes end up on top."</li>
    </ol>
    <details>
      <summary>"Keys"</summary>
      <p>"To work on the paper without a pointer, press Tab until a crosshair appears on it."</p>
      <shortcuts.Sheet commands={commands.all()}/>
    </details>
    <footer>
      <button
        on.click={
          on.close()
          files.open_sample()
        }
      >
        "Open the sample"
      </button>
      <button class="primary" autofocus on.click={on.close()}>"Close"</button>
    </footer>
  </dialog.Dialog>
}
