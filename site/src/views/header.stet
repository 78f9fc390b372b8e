import icons { Icon }
import ../state/studio
import ./parts { IconButton }

pub view Header() {
  <header class="top-bar">
    <h1><Icon name={icons.layers}/><span class="wide-only">"Stencil Separator"</span></h1>
    <input
      class="title"
      aria-label="Title of the print"
      placeholder="Untitled print"
      value={studio.drawing.title}
      on.change={studio.change(:set_title(value.trim()))}
    />
    <div class="actions">
      <IconButton
        label="Undo"
        icon={icons.undo_2}
        disabled={not studio.can_undo}
        on.click={studio.undo_change()}
      />
      <IconButton
        label="Redo"
        icon={icons.redo_2}
        disabled={not studio.can_redo}
        on.click={studio.redo_change()}
      />
    </div>
  </header>
}
