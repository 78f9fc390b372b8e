import widgets/dialog
import widgets/shortcuts
import ../state/commands
import ../state/files

pub view Help(on.close) {
  <dialog.Dialog class="help" aria-label="How it works" on.close={on.close()}>
    <h2>"How it works"</h2>
    <ol>
      <li>
        <strong>"Lay out the print."</strong>
        " Trace each shape of the artist's drawing, give it an ink, and drag the list to say which lie on top. The shapes are sorted onto stencils as you go."
      </li>
      <li>
        <strong>"Mend the weak spots."</strong>
        " The page proposes bridges and wider strips. No outline changes until the artist approves."
      </li>
      <li>
        <strong>"Cut the stencils"</strong>
        " from full-size patterns, which all have the same alignment marks."
      </li>
      <li><strong>"Print"</strong>" in the order given, and the right shapes end up on top."</li>
    </ol>
    <details>
      <summary>"Using fewer stencils"</summary>
      <p>
        "A shape that lies on another needs a later stencil, even if they only touch. “Use fewer stencils…”, beside the count on Layout, looks for a better stack. It shows what you'd save, which inks would swap and where they meet. Nothing changes unless you accept, and one Undo takes that back. No outline changes, so the artist isn't asked."
      </p>
      <p>
        "Shapes that touch or overlap only swap if they're "
        <strong>"side by side"</strong>
        ". Those of one ink always are. Those of two inks are if all that both cover is within the "
        <strong>"Seam"</strong>
        " of both outlines, and is less than half of the smaller shape. Select a shape to see which neighbors are side by side with it."
      </p>
      <p>
        "Where the order matters even at a seam, turn on a shape's "
        <strong>"Keep its place"</strong>
        ". It gets a pin in the list, and no offer takes it past a shape that it touches. You can still drag it yourself. The seam and the switches are saved with the drawing, and change no stencil by themselves."
      </p>
    </details>
    <details>
      <summary>"Second coats"</summary>
      <p>
        "To brush a pale shape twice, select it and turn on "
        <strong>"Second coat"</strong>
        ". It gets a brush in the list, and so does any copy that you then make. Nothing more is cut, and the artist isn't asked. The switch is saved with the drawing, and can be undone."
      </p>
      <p>
        "The first coat goes on with the rest of its stencil, and the second in an "
        <strong>"extra step"</strong>
        " of the printing order. That comes as late as it can, so that the first coat dries: just before any shape that lies on top, or else at the end. Second coats from one stencil share a step if they come at the same point."
      </p>
      <p>
        "An extra step gives the stencil's number, and lists only the openings to brush again. It first names any others that are within the brush margin of those, for you to cover. You can click it, watch it and print it like any other step."
      </p>
    </details>
    <details>
      <summary>"Keys"</summary>
      <p>"To work on the paper without a pointer, press Tab until a crosshair appears on it."</p>
      <shortcuts.Sheet commands={commands.all()}/>
    </details>
    <footer>
      <button
        on.click={
          on.close()
          files.open_sample()
        }
      >
        "Open the sample"
      </button>
      <button class="primary" autofocus on.click={on.close()}>"Close"</button>
    </footer>
  </dialog.Dialog>
}
