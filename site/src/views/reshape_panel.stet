import icons
import ../geometry/point { mm }
import ../state/reshaping
import ./parts { IconButton }

type Degrees = Int where 1 <= it <= 180, "Turn by 1 to 180 degrees."
type Percent = Int where 1 <= it <= 100, "Resize by 1 to 100 percent."

pub view ReshapePanel(name: Str) {
  var degrees: Degrees = 15
  var percent: Percent = 10

  live factor = 1.0 + F64(@percent) / 100.0

  <section aria-label="Reshaping">
    <hgroup>
      <h2>"Reshaping {name}"</h2>
      <p>"This is a draft. The shape changes only if the artist approves it."</p>
    </hgroup>
    <div class="step">
      <label>
        "Turn by"
        <span class="input">
          <input aria-label="Turn by" inputmode="numeric" value={edit @degrees}/><span>"°"</span>
        </span>
      </label>
      <IconButton
        label="Turn left"
        icon={icons.rotate_ccw}
        on.click={reshaping.transform(:turn(-F64(@degrees)))}
      />
      <IconButton
        label="Turn right"
        icon={icons.rotate_cw}
        on.click={reshaping.transform(:turn(F64(@degrees)))}
      />
    </div>
    <div class="step">
      <label>
        "Resize by"
        <span class="input">
          <input aria-label="Resize by" inputmode="numeric" value={edit @percent}/><span>"%"</span>
        </span>
      </label>
      <IconButton
        label="Smaller"
        icon={icons.shrink}
        on.click={reshaping.transform(:resize(1.0 / @factor))}
      />
      <IconButton
        label="Larger"
        icon={icons.expand}
        on.click={reshaping.transform(:resize(@factor))}
      />
    </div>
    <button on.click={reshaping.transform(:flip)}>"Flip left to right"</button>
    if reshaping.figure?.bounds() is some(size) {
      <p class="muted" role="status">"The draft is {mm(size.width())} × {mm(size.height())} mm."</p>
    } else {
      <p class="danger" role="status">"The draft crosses itself, so it can't be cut."</p>
    }
    if not reshaping.fits {
      <p class="danger" role="alert">
        "The draft doesn't fit on the paper, so the artist can't be asked yet."
      </p>
    }
    <div class="pair">
      <button on.click={reshaping.discard()}>"Discard"</button>
      <button class="primary" disabled={not reshaping.is_ready} on.click={reshaping.submit()}>
        "Ask the artist…"
      </button>
    </div>
  </section>
}
