// Looks for a way to use few stencils. This is graph coloring in which some pairs also have an
// order, so the best answer can take too long to find, and the search has a budget.
import ./constraint { Constraint }
import ./ink { Ink }
import ./jostling { Jostle }
import ./rivalry { Rivalry }

// This many comparisons take a few hundredths of a second.
const usual_budget = 3_000_000

// The long search gets twenty of those budgets, which keeps the wait to a second or so. Jostling
// has the larger share, since on a large drawing that's what saves stencils. The rest goes to
// trying every way, which can show that an answer is the fewest, as jostling never can.
const budgets_for_jostling = 12
const budgets_for_trying_every_way = 8

pub data Found { stencil_of: List<Int>, count: Size, is_fewest: Bool }

// This is brief enough to run at every change. Row `upper` of `constraints` has the one between
// each lower layer and that layer.
pub fn arrange(constraints: [List<Constraint>], inks: [Ink], budget: Int = usual_budget) -> Found {
  arrange_briefly(Rivalry(constraints), inks, budget)
}

// Goes on from where `arrange` would stop, for when the printer has asked and will wait.
pub fn arrange_at_length(
  constraints: [List<Constraint>],
  inks: [Ink],
  budget: Int = usual_budget,
) -> Found {
  rivalry = Rivalry(constraints)
  brief = arrange_briefly(rivalry, inks, budget)
  if brief.is_fewest { return brief }

  floor = rivalry.lower_bound()
  var jostle = Jostle(rivalry, budgets_for_jostling * budget), best = brief.stencil_of
  while count_of(best) > floor {
    best = without_gaps(jostle.drop_stencil(best, count_of(best)) else break)
  }

  var search = Search(rivalry)
  search.improve(best, floor, budgets_for_trying_every_way * budget)
}

fn arrange_briefly(rivalry: Rivalry, inks: [Ink], budget: Int) -> Found {
  var search = Search(rivalry)
  first = search.first_fit()
  best = search.improve(first, rivalry.lower_bound(), budget)
  stencil_of = without_gaps(search.gather_inks(best.stencil_of, inks))
  Found { count: count_of(stencil_of), stencil_of, is_fewest: best.is_fewest }
}

// `placed` has each layer's stencil so far, and `work` counts the comparisons.
type Search { rivalry: read Rivalry, placed: List<Int?>, work: Int = 0 }

fn Search.new(rivalry: Rivalry) -> Search {
  Search { rivalry, placed: List.filled_by(rivalry.rivals.size, _ => none) }
}

// Tries every way to do with one stencil fewer, and then another, down to `floor`.
fn Search.improve(edit self, take best: List<Int>, floor: Int, budget: Int) -> Found {
  while count_of(best) > floor {
    @placed.fill(none)
    if not @complete(count_of(best) - 1, budget) { break }
    best = without_gaps(@placed.filter_map(number => number))
  }

  is_fewest = count_of(best) == floor or @work <= budget
  Found { count: count_of(best), stencil_of: best, is_fewest }
}

fn count_of(stencil_of: [Int]) -> Int { (stencil_of.max() else -1) + 1 }

// Renumbers the stencils so that none is empty.
fn without_gaps(stencil_of: [Int]) -> List<Int> {
  used = Set.of(stencil_of)
  stencil_of.map(number => used.count(other => other < number))
}

// Whether a layer can go on a stencil, given the layers that have been placed.
fn Search.fits(self, layer: Int, number: Int) -> Bool {
  @rivalry.rivals[layer].all(rival => {
    other = @placed[rival.layer] else return true
    rival.allows(layer, number, other)
  })
}

fn Search.first_fit(edit self) -> List<Int> {
  for layer in 0..@placed.size {
    var number = 0
    while not @fits(layer, number) { number += 1 }
    @placed[layer] = number
  }

  @placed.filter_map(number => number)
}

// Places the remaining layers on `count` stencils, or returns false if it can't within the budget.
fn Search.complete(edit self, count: Int, budget: Int) -> Bool {
  (layer, choices) = @tightest(count) else return true
  for number in choices {
    if @work > budget { break }
    @placed[layer] = number
    if @complete(count, budget) { return true }
  }

  @placed[layer] = none
  false
}

// The layer that's left with the fewest stencils to choose from, and those stencils. Trying it
// first finds a dead end soonest.
fn Search.tightest(edit self, count: Int) -> (Int, List<Int>)? {
  rivals = @rivalry.rivals
  var best: (Int, List<Int>)? = none
  for layer in 0..@placed.size {
    if @placed[layer] is not none { continue }
    var choices = List<Int>()
    for number in @rivalry.before[layer]..count - @rivalry.after[layer] {
      if @fits(layer, number) { choices.push(number) }
    }

    @work += count * (rivals[layer].size + 1)
    if best is some((other, fewest)) {
      if (fewest.size, -rivals[other].size) <= (choices.size, -rivals[layer].size) { continue }
    }

    best = (layer, choices)
  }

  best
}

// Moves each shape to the stencil that has the most others of its ink, where it fits, so that the
// printer changes brushes less often.
fn Search.gather_inks(edit self, stencil_of: [Int], inks: [Ink]) -> List<Int> {
  @placed = stencil_of.map(number => some(number))
  var has_moved = true
  while has_moved {
    has_moved = false
    for layer in 0..inks.size {
      company = @company(layer, inks, count_of(stencil_of))
      for number, alike in company {
        if @placed[layer] is some(now) and alike > company[now] and @fits(layer, number) {
          @placed[layer] = number
          has_moved = true
        }
      }
    }
  }

  @placed.filter_map(number => number)
}

// How many other shapes of this layer's ink each stencil has.
fn Search.company(self, layer: Int, inks: [Ink], count: Int) -> List<Int> {
  var company = List.filled(count, 0)
  for other, placed in @placed {
    if other != layer and inks[other] == inks[layer] and placed is some(number) {
      company[number] += 1
    }
  }

  company
}
