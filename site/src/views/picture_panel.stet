import icons { Icon }
import uploads
import ../geometry/path { in_mm }
import ../geometry/point { mm }
import ../rules/bitmap { Placing, farthest, narrowest }
import ../rules/wand { Settings }
import ../state/backdrop
import ../state/tracing
import ./mm_field { MmField }

pub view PicturePanel() {
  <section aria-label="The artist's drawing">
    <h2>"The artist's drawing"</h2>
    if backdrop.picture is none {
      <uploads.FileButton
        accept="image/*"
        multiple={false}
        on.files={for file in value { backdrop.choose(file) }}
      >
        <Icon name={icons.image_plus}/>
        "Add a photo or scan to trace"
      </uploads.FileButton>
    } else {
      if tracing.tool == :wand { <WandSettings settings={tracing.wand_settings}/> }
      <PictureSettings placing={backdrop.placing}/>
    }
  </section>
}

view WandSettings(settings: Settings) {
  <label>
    "Wand's tolerance"
    <input
      type="range"
      min="4"
      max="160"
      value={settings.tolerance}
      on.input={tracing.set_wand(Settings { ..settings, tolerance: value })}
    />
  </label>
  <label>
    <input
      type="checkbox"
      checked={settings.keeps_centers}
      on.change={tracing.set_wand(Settings { ..settings, keeps_centers: checked })}
    />
    "Trace the centers too"
  </label>
  <label>
    <input
      type="checkbox"
      checked={settings.matches_ink}
      on.change={tracing.set_wand(Settings { ..settings, matches_ink: checked })}
    />
    "Pick the nearest ink"
  </label>
}

view PictureSettings(placing: Placing) {
  <div class="pair">
    <label>
      "Showing"
      <input
        type="range"
        min="0"
        max="100"
        value={backdrop.percent_showing}
        on.input={backdrop.set_showing(value)}
      />
    </label>
    <MmField
      label="Picture width"
      tenths={placing.width}
      least={narrowest}
      most={farthest}
      on.set={backdrop.place(Placing { ..placing, width: value })}
    />
    <MmField
      label="Picture left"
      tenths={placing.left}
      least={-farthest}
      most={farthest}
      on.set={backdrop.place(Placing { ..placing, left: value })}
    />
    <MmField
      label="Picture top"
      tenths={placing.top}
      least={-farthest}
      most={farthest}
      on.set={backdrop.place(Placing { ..placing, top: value })}
    />
  </div>
  <button class="small" on.click={backdrop.remove()}>"Remove the picture"</button>
}

// The picture lies over the shapes, like tracing paper, so that its details can still be traced
// once the large shapes are done.
pub view PictureLayer() {
  picture = backdrop.picture else return
  placing = backdrop.placing

  <foreignObject
    class="picture"
    x={mm(placing.left)}
    y={mm(placing.top)}
    width={mm(placing.width)}
    height={in_mm(placing.height(picture.bitmap))}
    opacity={F64(backdrop.percent_showing) / 100.0}
  >
    <img file={picture.file} alt="" draggable="false"/>
  </foreignObject>
}
