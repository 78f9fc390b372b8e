import icons { Icon }
import ../state/reshaping
import ../state/tracing { Tool }
import ./ink_picker { InkPicker }

table icon_for(tool: Tool) -> icons.Drawing {
  :move     => icons.mouse_pointer_2
  :freehand => icons.pencil
  :points   => icons.spline
  :oval     => icons.circle
  :wand     => icons.wand_sparkles
}

pub view Toolbar() {
  <div class="toolbar">
    <div class="segmented" role="group" aria-label="Tools">
      for tool in Tool.all {
        <button
          aria-label={tool.label}
          aria-pressed={tool == tracing.tool}
          disabled={reshaping.draft is not none}
          on.click={tracing.choose(tool)}
        >
          <Icon name={icon_for(tool)}/>
          <span class="wide-only">{tool.label}</span>
        </button>
      }
    </div>
    if tracing.tool != :move and tracing.host is none {
      <InkPicker
        label="Ink for new shapes"
        inks={tracing.inks}
        chosen={tracing.color}
        on.pick={tracing.set_color(value)}
      />
    }
  </div>
}

// Says what to do with the tool that's in hand, and has the buttons that go with it.
pub view ToolHint() {
  <div class="tool-hint dark">
    <p>
      if tracing.host is some(shape) { <strong>"A center in {shape.name}. "</strong> }
      if reshaping.draft is none {
        {tracing.tool.hint}
      } else {
        "Drag the outline to bend it. Zoom in for finer work."
      }
    </p>
    if tracing.tool == :points {
      <label>
        <input
          type="checkbox"
          checked={tracing.makes_corners}
          on.change={tracing.set_makes_corners(checked)}
        />
        "Sharp corners"
      </label>
      <button class="small" disabled={not tracing.can_close} on.click={tracing.close_knots()}>
        "Close the line"
      </button>
      <button
        class="small"
        disabled={not tracing.can_bring_back}
        on.click={tracing.bring_back_line()}
      >
        "Bring back the last line"
      </button>
    }
    if tracing.host is not none {
      <button class="small" on.click={tracing.choose(:move)}>"Cancel"</button>
    }
  </div>
}
