// The screen on which shapes are traced and arranged.
import ../state/offering
import ../state/reshaping
import ../state/screens
import ../state/studio
import ../state/tracing
import ./inspector { Inspector }
import ./parts { StencilCard }
import ./picture_panel { PicturePanel }
import ./reshape_panel { ReshapePanel }
import ./settings { Settings }
import ./stack { Stack }
import ./toolbar { ToolHint, Toolbar }
import ./weak_spot_list { WeakSpots }
import ./worktable { Worktable }

pub view LayoutScreen() {
  <div class="layout">
    <div class="middle">
      <Toolbar/>
      <ToolHint/>
      <Worktable/>
      <StencilRow/>
    </div>
    <aside class="panel left" inert={reshaping.draft is not none}><Stack/></aside>
    <aside class="panel sections right">
      if reshaping.draft is some(draft) {
        <ReshapePanel name={draft.shape.name}/>
      } else {
        // The picture's settings come first while they're what the printer needs most.
        needs_picture = tracing.tool == :wand or studio.drawing.shapes.is_empty()
        if needs_picture { <PicturePanel/> }
        if studio.selected is some(shape) { <Inspector key={shape.id} shape={shape}/> }
        <WeakSpots/>
        if not needs_picture { <PicturePanel/> }
        <Settings/>
      }
    </aside>
  </div>
}

view StencilRow() {
  <section class="stencil-row" aria-label="Stencils">
    <div class="count">
      <hgroup>
        <h2>{studio.patterns.size.with_noun("stencil", "stencils")}</h2>
        <p>
          if studio.patterns.is_empty() {
            "They'll appear as you trace."
          } else if studio.separation.is_fewest {
            "The fewest for this stack."
          } else {
            "The fewest that were found."
          }
        </p>
      </hgroup>
      // Like the list of shapes, this waits while there's a draft, which has the Undo button.
      <button
        class="small"
        disabled={reshaping.draft is not none}
        aria-busy={offering.look.running}
        on.click={offering.look()}
      >
        "Use fewer stencils…"
      </button>
    </div>
    for sheet in studio.patterns {
      <StencilCard
        sheet={sheet}
        aria-current={studio.selected is some(shape) and sheet.has(shape.id)}
        on.click={screens.show_pattern(sheet.number)}
      />
    }
  </section>
}
