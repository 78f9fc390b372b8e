// The inks that the toolbar has for new shapes. `in_use` has the house's and the drawing's own.
import ./ink { Ink }

// `set_aside` has the mixes that were only in the toolbar as the chosen ink, when the wand chose
// another.
pub type Palette { pub chosen: Ink, set_aside: List<Ink> = [] }

pub fn Palette.new() -> Palette { Palette { chosen: ink.black } }

pub fn Palette.inks(self, in_use: [Ink]) -> List<Ink> {
  claim every each: Ink {
    result.has(each) == (in_use.has(each) or @set_aside.has(each) or each == @chosen)
  }

  others = in_use + @set_aside.filter(each => not in_use.has(each))
  if others.has(@chosen) { others } else { others + [@chosen] }
}

// This is the wand's choice, for a patch of this color.
pub fn Palette.choose_nearest(edit self, in_use: [Ink], color: (Int, Int, Int)) {
  spec shown = (old self).inks(in_use)

  // The toolbar has just the inks that it had.
  claim every each: Ink { @inks(in_use).has(each) == shown.has(each) }

  // None of them is nearer, and the one that was chosen only gives way to one that's nearer.
  claim every each in shown { distance(@chosen, color) <= distance(each, color) }
  claim @chosen == old @chosen or distance(@chosen, color) < distance(old @chosen, color)

  nearest = @inks(in_use).min_by(each => distance(each, color)) else panic("an ink is chosen")
  if distance(nearest, color) == distance(@chosen, color) { return }
  if not in_use.has(@chosen) and not @set_aside.has(@chosen) { @set_aside.push(@chosen) }
  @chosen = nearest
}

fn distance(mix: Ink, color: (Int, Int, Int)) -> Int {
  (red, green, blue) = color
  (red - mix.red).pow(2) + (green - mix.green).pow(2) + (blue - mix.blue).pow(2)
}
