// Looks for a way to use few stencils. This is graph coloring in which some pairs also have an
// order, so the best answer can take too long to find, and the search has a budget.
import ./ink { Ink }
import ./jostling { Jostle }
import ./relation { Relation }

// This many comparisons take a few hundredths of a second.
const usual_budget = 3_000_000

pub data Found { stencil_of: List<Int>, count: Size, is_fewest: Bool }

// Another shape that can't share a stencil with this one.
pub data Rival { layer: Int, relation: Relation }

// Whether `layer` may be on stencil `number`, while its rival is on stencil `other`.
pub fn Rival.allows(self, layer: Int, number: Int, other: Int) -> Bool {
  if @layer < layer { @relation.allows(other, number) } else { @relation.allows(number, other) }
}

type Search {
  rivals: List<List<Rival>>,
  // How many stencils have to come before each layer's, and after it, for the overlaps alone.
  before: List<Int>,
  after: List<Int>,
  placed: List<Int?>,
  work: Int = 0,
}

pub fn arrange(relations: [List<Relation>], inks: [Ink], budget: Int = usual_budget) -> Found {
  var search = Search(relations)
  first = search.first_fit()
  best = search.improve(first, search.lower_bound(), budget)
  stencil_of = without_gaps(search.gather_inks(best.stencil_of, inks))
  Found { count: count_of(stencil_of), stencil_of, is_fewest: best.is_fewest }
}

// Goes on from `arrange` for about twenty times as long, for when the printer has asked and will
// wait.
pub fn arrange_at_length(
  relations: [List<Relation>],
  inks: [Ink],
  budget: Int = usual_budget,
) -> Found {
  brief = arrange(relations, inks, budget: budget)
  if brief.is_fewest { return brief }

  var search = Search(relations), best = brief.stencil_of
  var jostle = Jostle(search.rivals, search.before, search.after, 12 * budget)
  floor = search.lower_bound()
  while count_of(best) > floor {
    best = without_gaps(jostle.drop_stencil(best, count_of(best)) else break)
  }

  search.improve(best, floor, 8 * budget)
}

// Tries every way to do with one stencil fewer, and then another, down to `floor`.
fn Search.improve(edit self, take best: List<Int>, floor: Int, budget: Int) -> Found {
  while count_of(best) > floor {
    @placed.fill(none)
    if not @complete(count_of(best) - 1, budget) { break }
    best = without_gaps(@placed.filter_map(number => number))
  }

  is_fewest = count_of(best) == floor or @work <= budget
  Found { count: count_of(best), stencil_of: best, is_fewest }
}

fn Search.new(relations: [List<Relation>]) -> Search {
  size = relations.size
  var rivals = List.filled(size, List<Rival>())
  var before = List.filled(size, 0), after = List.filled(size, 0)
  for upper, row in relations {
    for lower, relation in row {
      if relation == :free { continue }
      rivals[upper].push(Rival { layer: lower, relation })
      rivals[lower].push(Rival { layer: upper, relation })
      if relation == :overlapping { before[upper] = max(before[upper], before[lower] + 1) }
    }
  }

  for upper, row in reverse relations {
    for lower, relation in row {
      if relation == :overlapping { after[lower] = max(after[lower], after[upper] + 1) }
    }
  }

  Search { rivals, before, after, placed: List.filled_by(size, _ => none) }
}

fn count_of(stencil_of: [Int]) -> Int { (stencil_of.max() else -1) + 1 }

// Renumbers the stencils so that none is empty.
fn without_gaps(stencil_of: [Int]) -> List<Int> {
  used = Set.of(stencil_of)
  stencil_of.map(number => used.count(other => other < number))
}

// Whether a layer can go on a stencil, given the layers that have been placed.
fn Search.fits(self, layer: Int, number: Int) -> Bool {
  @rivals[layer].all(rival => {
    other = @placed[rival.layer] else return true
    rival.allows(layer, number, other)
  })
}

fn Search.first_fit(edit self) -> List<Int> {
  for layer in 0..@placed.size {
    var number = 0
    while not @fits(layer, number) { number += 1 }
    @placed[layer] = number
  }

  @placed.filter_map(number => number)
}

// No answer can have fewer stencils than a pile of overlapping shapes, or a group of mutual rivals.
fn Search.lower_bound(self) -> Int {
  var bound = count_of(@before)
  for rivals in @rivals {
    if rivals.size < bound { continue }
    var group = Set<Int>()
    for rival in rivals {
      if @rivals[rival.layer].count(other => group.has(other.layer)) == group.size {
        group.add(rival.layer)
      }
    }

    bound = max(bound, group.size + 1)
  }

  bound
}

// Places the remaining layers on `count` stencils, or returns false if it can't within the budget.
fn Search.complete(edit self, count: Int, budget: Int) -> Bool {
  (layer, choices) = @tightest(count) else return true
  for number in choices {
    if @work > budget { break }
    @placed[layer] = number
    if @complete(count, budget) { return true }
  }

  @placed[layer] = none
  false
}

// The layer that's left with the fewest stencils to choose from, and those stencils. Trying it
// first finds a dead end soonest.
fn Search.tightest(edit self, count: Int) -> (Int, List<Int>)? {
  var best: (Int, List<Int>)? = none
  for layer in 0..@placed.size {
    if @placed[layer] is not none { continue }
    var choices = List<Int>()
    for number in @before[layer]..count - @after[layer] {
      if @fits(layer, number) { choices.push(number) }
    }

    @work += count * (@rivals[layer].size + 1)
    if best is some((other, fewest)) {
      if (fewest.size, -@rivals[other].size) <= (choices.size, -@rivals[layer].size) { continue }
    }

    best = (layer, choices)
  }

  best
}

// Moves each shape to the stencil that has the most others of its ink, where it fits, so that the
// printer changes brushes less often.
fn Search.gather_inks(edit self, stencil_of: [Int], inks: [Ink]) -> List<Int> {
  @placed = stencil_of.map(number => some(number))
  var has_moved = true
  while has_moved {
    has_moved = false
    for layer in 0..inks.size {
      company = @company(layer, inks, count_of(stencil_of))
      for number, alike in company {
        if @placed[layer] is some(now) and alike > company[now] and @fits(layer, number) {
          @placed[layer] = number
          has_moved = true
        }
      }
    }
  }

  @placed.filter_map(number => number)
}

// How many other shapes of this layer's ink each stencil has.
fn Search.company(self, layer: Int, inks: [Ink], count: Int) -> List<Int> {
  var company = List.filled(count, 0)
  for other, placed in @placed {
    if other != layer and inks[other] == inks[layer] and placed is some(number) {
      company[number] += 1
    }
  }

  company
}
