import widgets/toasts
import ../geometry/point { mm }

type Millimeters = Decimal(1)

// A length to type, which is given and reported in tenths. One that's out of range is turned down.
pub view MmField(label: Str, tenths: Int, least: Int, most: Int, hint: Str = "", on.set: Int) {
  fn offer(typed: Millimeters) {
    if least <= typed.units <= most { return on.set(typed.units) }
    toasts.show("{label} has to be from {mm(least)} to {mm(most)} mm.", kind: :warning)
  }

  <label>
    {label}
    <span class="input">
      <input
        aria-label={label}
        inputmode="decimal"
        value={Millimeters.units(tenths)}
        on.change={offer(value)}
      />
      <span>"mm"</span>
    </span>
    if not hint.is_empty() { <small>{hint}</small> }
  </label>
}
