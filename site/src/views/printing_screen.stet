// The screen that gives the printing order, and acts it out.
import icons { Icon }
import ../geometry/path
import ../geometry/point { mm }
import ../rules/pattern { Pattern, inks_of, marks_for }
import ../rules/pattern_paths { marks_path, sheet_box, sheet_path }
import ../rules/printing_order { Turn }
import ../rules/shape { Shape }
import ../state/screens
import ../state/studio
import ./parts { InkDot, Inked }

const time_for_each = 2200ms

pub view PrintingScreen() {
  // The step whose stencil is on the paper. With none, the print is finished.
  var chosen: Turn? = none

  live current = studio.steps.first_where(step => step.turn == @chosen)?.turn

  action play() {
    restart if running

    for turn in studio.steps.map(step => step.turn) {
      @chosen = turn
      await sleep(time_for_each)
    }

    @chosen = none
  }

  fn go_to(turn: Turn?) {
    play.stop()
    @chosen = turn
  }

  <div class="printing">
    <div class="mat stage"><Proof current={@current}/></div>
    <aside class="panel sections">
      <section aria-label="Printing order">
        <hgroup>
          <h2>"Printing order"</h2>
          <p>
            "Line up each stencil's diamonds on the base sheet, and let the ink dry before the next. The openings are numbered as on the patterns."
          </p>
        </hgroup>
        if studio.patterns.is_empty() {
          <p>
            "There's nothing to print yet. "
            <button class="link" on.click={screens.show(:layout)}>"Trace a shape"</button>
          </p>
        } else {
          <div class="pair controls">
            <button class="primary" on.click={if play.running { play.stop() } else { play() }}>
              if play.running {
                <Icon name={icons.pause}/>"Stop here"
              } else {
                <Icon name={icons.play}/>"Watch it print"
              }
            </button>
            <button on.click={Window.print()}><Icon name={icons.printer}/>"Print this list"</button>
          </div>
          <ol>
            for step in studio.steps {
              <li>
                <Step
                  sheet={studio.patterns[step.turn.stencil]}
                  brushed={step.layers.map(layer => studio.drawing.shapes[layer])}
                  covered={step.covered.map(layer => studio.drawing.shapes[layer])}
                  is_second_coat={step.turn.is_second_coat}
                  aria-current={@current == step.turn}
                  on.click={go_to(step.turn)}
                />
              </li>
            }
          </ol>
          <button
            class="plain step controls"
            aria-current={@current is none}
            on.click={go_to(none)}
          >
            <Icon name={icons.check}/>
            <strong>"The finished print"</strong>
          </button>
        }
      </section>
    </aside>
  </div>
}

view Step(
  sheet: Pattern,
  brushed: List<Shape>,
  covered: List<Shape>,
  is_second_coat: Bool,
  ...button,
) {
  name = if is_second_coat { "{sheet.name()}, second coat" } else { sheet.name() }

  <button class="plain step" aria-label={name} ...>
    <span class="stencil-number">{sheet.number}</span>
    <span class="passes">
      if is_second_coat {
        <strong class="coat"><Icon name={icons.paintbrush}/>"Second coat"</strong>
      }
      if not covered.is_empty() {
        <span class="pass">
          <Icon name={icons.ban}/>
          <span><strong>"Cover"</strong>" {list_openings(sheet, covered)}"</span>
        </span>
      }
      for i, color in inks_of(brushed) key i {
        openings = list_openings(sheet, brushed.filter(shape => shape.ink == color))
        <span class="pass">
          <InkDot color={color}/>
          <span><strong>{color.name}</strong>" through {openings}"</span>
        </span>
      }
    </span>
  </button>
}

// Lists the openings of some of a stencil's shapes, as in "1 (Sun), 4 (Eye)".
fn list_openings(sheet: Pattern, wanted: [Shape]) -> Text {
  sheet.openings()
    .filter(opening => wanted.any(shape => shape.id == opening.shape.id))
    .map(opening => "{opening.number}\u{a0}({opening.shape.name})")
    .join(", ")
}

// The print as it looks once the current step has been brushed, with its stencil lying on it.
view Proof(current: Turn?) {
  paper = studio.drawing.paper

  <svg class="proof" viewBox={sheet_box(paper)} role="img" aria-label="The print so far">
    <BrushFilter/>
    <path class="base" d={sheet_path(paper)}/>
    <path class="marks" d={marks_path(marks_for(paper))}/>
    <rect class="paper" width={mm(paper.width)} height={mm(paper.height)}/>
    for step in studio.steps {
      if step.turn > (current else step.turn) { continue }
      <g
        class={if step.turn.is_second_coat { "recoated" } else { "printed" }}
        class.is-wet={step.turn == current}
      >
        for layer in step.layers { <Inked shape={studio.drawing.shapes[layer]}/> }
      </g>
    }
    if current is some(turn) {
      <path key={turn} class="stencil" d={with_holes(studio.patterns[turn.stencil])}/>
    }
  </svg>
}

fn with_holes(sheet: Pattern) -> Text {
  openings = sheet.shapes.map(shape => path.of_figure(shape.figure))
  sheet_path(sheet.paper) + marks_path(sheet.marks) + openings.join("")
}

// A brush leaves more ink along a stencil's edges than in the middle, and leaves it speckled.
view BrushFilter() {
  <filter id="brushed" color-interpolation-filters="sRGB">
    <feGaussianBlur in="SourceAlpha" stdDeviation="5" result="depth"/>
    <feTurbulence type="fractalNoise" baseFrequency="1.1" numOctaves="2"/>
    <feComposite in2="depth" operator="arithmetic" k1="1.1" k4="-0.3"/>
    <feColorMatrix values="0 0 0 0 0.98  0 0 0 0 0.97  0 0 0 0 0.93  0 0 0 0.7 0"/>
    <feComposite in2="SourceGraphic" operator="atop"/>
  </filter>
}
