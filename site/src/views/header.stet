import icons { Icon }
import ../state/studio

pub view Header() {
  <header class="top-bar">
    <h1><Icon name={icons.layers}/><span class="wide-only">"Stencil Separator"</span></h1>
    <input
      class="title"
      aria-label="Title of the print"
      placeholder="Untitled print"
      value={studio.drawing.title}
      on.change={studio.change(:set_title(value.trim()))}
    />
    <div class="actions">
      <button
        class="ghost icon"
        aria-label="Undo"
        data-tip="Undo"
        disabled={not studio.can_undo}
        on.click={studio.undo_change()}
      >
        <Icon name={icons.undo_2}/>
      </button>
      <button
        class="ghost icon"
        aria-label="Redo"
        data-tip="Redo"
        disabled={not studio.can_redo}
        on.click={studio.redo_change()}
      >
        <Icon name={icons.redo_2}/>
      </button>
    </div>
  </header>
}
