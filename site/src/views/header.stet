import icons { Icon }
import uploads
import widgets/tabs
import ../state/commands
import ../state/files
import ../state/screens { Screen }
import ../state/studio
import ./help { Help }
import ./parts { IconButton }

pub view Header() {
  var shows_help = false

  <header class="top-bar">
    <h1 aria-label="Stencil Separator">
      <Icon name={icons.layers}/><span class="wide-only">"Stencil Separator"</span>
    </h1>
    <input
      class="title"
      aria-label="Title of the print"
      placeholder="Untitled print"
      value={studio.drawing.title}
      on.change={studio.change(:set_title(value.trim()))}
    />
    <tabs.Tabs
      id="screens"
      class="screens"
      aria-label="Stages"
      items={Screen.all}
      selected={screens.screen}
      on.select={screens.show(value)}
    >
      view label(screen) { {screen.label} }
    </tabs.Tabs>
    <div class="actions">
      <FileButtons/>
      <IconButton
        label="Undo"
        icon={icons.undo_2}
        disabled={not commands.can_undo}
        on.click={commands.run(:undo)}
      />
      <IconButton
        label="Redo"
        icon={icons.redo_2}
        disabled={not commands.can_redo}
        on.click={commands.run(:redo)}
      />
      <IconButton
        label="How it works"
        icon={icons.circle_question_mark}
        on.click={@shows_help = true}
      />
    </div>
  </header>
  if @shows_help { <Help on.close={@shows_help = false}/> }
}

view FileButtons() {
  <button class="ghost" aria-label="New drawing" on.click={files.start_new()}>
    <Icon name={icons.file_plus}/>
    <span class="wide-only">"New drawing"</span>
  </button>
  <uploads.FileButton
    class="ghost icon"
    aria-label="Open a saved drawing"
    data-tip="Open a saved drawing"
    accept=".json"
    multiple={false}
    on.files={for file in value { files.open(file) }}
  >
    <Icon name={icons.folder_open}/>
  </uploads.FileButton>
  <IconButton label="Save to a file" icon={icons.save} on.click={files.save()}/>
  <span class="divider"></span>
}
