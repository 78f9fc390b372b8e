// The list of shapes, which shows and sets which lie on top.
import icons { Icon }
import extra/sortable { Sortable }
import ../state/studio
import ./parts { ShapeIcon }

pub view Stack() {
  live top_first = studio.drawing.shapes.reversed()

  <section class="stack-panel" aria-label="Shapes">
    <hgroup>
      <h2>"Shapes"</h2>
      <p>"Higher ones lie on top. The number is the stencil."</p>
    </hgroup>
    if @top_first.is_empty() {
      <p class="muted">"None yet. Each shape that you trace is listed here."</p>
    } else {
      <Sortable
        items={@top_first}
        id={shape => shape.id}
        name={shape => shape.name}
        label="Shapes, from the top down"
        on.move={studio.change(:restack(value.id, @top_first.size - 1 - value.to.index))}
      >
        view row(shape) {
          <button
            class="plain shape-row"
            aria-label={shape.name}
            aria-description={switches_of(shape.keeps_place, shape.has_second_coat)}
            aria-pressed={studio.selected?.id == shape.id}
            on.click={studio.select(shape.id)}
          >
            <ShapeIcon shape={shape}/>
            <span class="name">{shape.name}</span>
            if shape.keeps_place {
              <span class="pin" data-tip="Keeps its place"><Icon name={icons.pin}/></span>
            }
            if shape.has_second_coat {
              <span class="coat" data-tip="Gets a second coat">
                <Icon name={icons.paintbrush}/>
              </span>
            }
            <span class="stencil-number">{studio.stencil_of(shape.id)}</span>
          </button>
        }
      </Sortable>
    }
  </section>
}

// What a row's marks say, for someone who can't see them.
table switches_of(keeps_place: Bool, has_second_coat: Bool) -> Str? {
  true  | true  => "Keeps its place, and gets a second coat"
  true  | false => "Keeps its place"
  false | true  => "Gets a second coat"
  false | false => none
}
