// Which stage of the work is showing.
import ../rules/pattern { base_for }
import ./studio

pub table Screen | label: Str {
  layout         | "Layout"
  cutting        | "Cutting patterns"
  printing       | "Printing order"
}

pub var screen = Screen.layout
var pattern_number = 1

pub live sheets = studio.patterns + [base_for(studio.drawing.paper)]
pub live sheet = @sheets.first_where(each => each.number == @pattern_number) else @sheets[0]

pub fn show(next: Screen) { @screen = next }

pub fn show_pattern(number: Int) { (@screen, @pattern_number) = (:cutting, number) }
