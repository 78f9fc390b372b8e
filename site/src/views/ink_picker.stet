import icons { Icon }
import widgets/menus
import ../rules/ink { Ink }

pub view InkPicker(label: Str, inks: List<Ink>, chosen: Ink, on.pick: Ink) {
  <div class="inks" role="group" aria-label={label}>
    for i, color in inks key i {
      <button
        type="button"
        class="plain swatch"
        style.background-color="{color.color()}"
        aria-label={color.name}
        data-tip={color.name}
        aria-pressed={color == chosen}
        on.click={on.pick(color)}
      ></button>
    }
    <menus.Popover
      class="ghost icon small"
      aria-label="Mix an ink"
      data-tip="Mix an ink"
      popup_label="A new ink"
    >
      view label() { <Icon name={icons.plus}/> }
      <InkMixer
        start={chosen}
        on.mix={
          on.pick(value)
          menus.close_popover()
        }
      />
    </menus.Popover>
  </div>
}

view InkMixer(start: Ink, on.mix: Ink) {
  var name = ""
  var hex = start.hex()

  <form class="stack" on.submit={on.mix(Ink.from_hex(@name.trim(), @hex) else return)}>
    <label>"Name of the ink" <input autofocus value={edit @name}/></label>
    <label>"Color" <input type="color" value={edit @hex}/></label>
    <button class="primary" disabled={@name.is_blank()}>"Use this ink"</button>
  </form>
}
