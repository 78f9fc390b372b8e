// A plain model for the rules' tests, in which every shape is an upright rectangle. Its rules are
// simple arithmetic, in tenths of a millimeter, and must never call the code that they check.
import ../geometry/figure { Figure }
import ../helpers { block_tenths }
import ./drawing { Drawing, Limits }
import ./ink { Ink }
import ./shape { Shape }

pub data Card {
  x: Int,
  y: Int,
  width: Int,
  height: Int,
  ink: Ink = ink.red,
  keeps_place: Bool = false,
  has_second_coat: Bool = false,
  name: Text = "Card",
  id: Int = 0,
}

pub fn Card.figure(self) -> Figure { block_tenths(@x, @y, @width, @height) }

pub fn Card.shape(self) -> Shape {
  Shape {
    id: @id,
    name: @name,
    ink: @ink,
    figure: @figure(),
    keeps_place: @keeps_place,
    has_second_coat: @has_second_coat,
  }
}

pub fn drawing_of(cards: [Card], limits: Limits = Limits {}) -> Drawing {
  var drawing = Drawing()
  drawing.limits = limits
  for card in cards { drawing.apply(:add(card.shape())) }

  drawing
}

pub fn Card.area(self) -> Int { @width * @height }

// What both cover. Where there's a gap between them, its width or its height is negative.
pub fn Card.shared(self, other: Card) -> Card {
  (x, y) = (max(@x, other.x), max(@y, other.y))
  width = min(@x + @width, other.x + other.width) - x
  height = min(@y + @height, other.y + other.height) - y
  Card { x, y, width, height }
}

// Whether the gap between them is no more than `margin`.
pub fn Card.is_within(self, margin: Int, other: Card) -> Bool {
  both = @shared(other)
  max(0, -both.width).pow(2) + max(0, -both.height).pow(2) <= margin.pow(2)
}

pub fn Card.touches(self, other: Card) -> Bool { @is_within(0, other) }

// How far a place is inside the outline, which is negative if it's outside.
pub fn Card.depth_at(self, x: Int, y: Int) -> Int {
  min(min(x - @x, @x + @width - x), min(y - @y, @y + @height - y))
}

pub fn Card.may_share_with(self, other: Card, limits: Limits) -> Bool {
  if @ink == other.ink { return not @is_within(limits.strip, other) }
  not limits.has_one_ink_each and not @is_within(max(limits.strip, limits.brush), other)
}

// Tries every way to put the cards on stencils. `must_stay` says whether a lower card has to be
// printed before an upper one.
pub fn fewest_stencils(cards: [Card], limits: Limits, must_stay: fn(Card, Card) -> Bool) -> Int {
  var count = 0
  while not can_finish(cards, limits, [], count, must_stay) { count += 1 }
  count
}

fn can_finish(
  cards: [Card],
  limits: Limits,
  chosen: [Int],
  count: Int,
  must_stay: fn(Card, Card) -> Bool,
) -> Bool {
  next = cards.get(chosen.size) else return true
  var is_allowed = List.filled(count, true)
  for lower, own in chosen {
    if not cards[lower].may_share_with(next, limits) { is_allowed[own] = false }
    if must_stay(cards[lower], next) { is_allowed[..own].fill(false) }
  }

  for number in 0..count {
    if not is_allowed[number] { continue }
    if can_finish(cards, limits, chosen.list() + [number], count, must_stay) { return true }
  }

  false
}
