// Compares `best_train` with a model that tries every train.
import big { Integer }
import confrac { Gears, Number, Ratio, Stage, Train }
import ./support/fraction { Fraction }
import ./helpers { root_two }

data Trial { drivers: List<Int>, driven: List<Int> }

fn product(gears: [Int]) -> Integer {
  var total = Integer.from_int(1)
  for teeth in gears { total = total.mul_int(teeth) }
  total
}

fn Trial.ratio(self) -> Fraction {
  Fraction { top: product(@drivers), bottom: product(@driven) }
}

fn Trial.is_better(self, other: Trial, value: Fraction) -> Bool {
  by_distance = @ratio().distance(value).compare(other.ratio().distance(value))
  by_teeth = (@drivers + @driven).sum() - (other.drivers + other.driven).sum()
  by_ratio = @ratio().compare(other.ratio())
  (by_distance, by_teeth, by_ratio, @drivers, @driven) < (0, 0, 0, other.drivers, other.driven)
}

// Returns each different way to take this many gears out of the pile, in rising order.
fn handfuls(pile: [Int], count: Int) -> List<List<Int>> {
  if count == 0 { return [[]] }
  var found = List<List<Int>>()
  for at, teeth in pile {
    for rest in handfuls(pile[at + 1..], count - 1) { found.push_unique((rest + [teeth]).sorted()) }
  }

  found
}

fn pile_of(gears: Gears, stages: Int) -> List<Int> {
  match gears {
    :range(least, most) =>
      List.filled_by((most - least + 1) * 2 * stages, at => least + at / (2 * stages))
    :box(listed) => listed
  }
}

fn every_train(gears: Gears, stages: Int) -> List<Trial> {
  pile = pile_of(gears, stages)
  sides = handfuls(pile, stages)
  var trials = List<Trial>()
  for drivers in sides {
    for driven in sides {
      var left = copy pile
      for teeth in drivers + driven {
        if left.find(teeth) is some(at) { left.remove(at) }
      }

      if left.size == pile.size - 2 * stages { trials.push(Trial { drivers, driven }) }
    }
  }

  trials
}

fn best_of(trials: [Trial], value: Fraction) -> Trial {
  var best = trials[0]
  for trial in trials {
    if trial.is_better(best, value) { best = trial }
  }

  best
}

fn in_lowest_terms(value: Fraction) -> Ratio { Ratio.from_big(value.top, value.bottom) }

fn Trial.is_given_as(self, train: Train) -> Bool {
  stages = List.filled_by(@drivers.size, at => Stage { driver: @drivers[at], driven: @driven[at] })
  train.stages == stages and train.ratio == in_lowest_terms(@ratio())
}

fn agrees_exactly(gears: Gears, stages: Int, trials: [Trial], value: Fraction) -> Bool {
  best = best_of(trials, value)
  train = Number.from_ratio(in_lowest_terms(value)).best_train(stages, gears)
  best.is_given_as(train) and train.error == :exactly(in_lowest_terms(best.ratio().sub(value)))
}

// Small gears make equal ratios and equal totals common, and large ones make large products.
type Stages = Int where 1 <= it <= 3
type Small = Int where 1 <= it <= 12
type Width = Int where 0 <= it <= 3
type Pile = List<Small> where it.size <= 2
type Choice = range(Small, Width) | box([Small; 6], Pile)
data Request { stages: Stages, choice: Choice, is_large: Bool }

fn Request.gears(self) -> Gears {
  extra = if @is_large { 985 } else { 0 }
  match @choice {
    :range(least, width) => :range(least + extra, least + width + extra)
    :box(first, more) =>
      :box(first[..2 * @stages].map(teeth => teeth + extra) + more.map(teeth => teeth + extra))
  }
}

test "any fraction gets the model's train" (request: Request, top: Int, bottom: Small) {
  (gears, stages) = (request.gears(), request.stages)
  value = Fraction { top: Integer.from_int(top), bottom: Integer.from_int(bottom) }
  expect agrees_exactly(gears, stages, every_train(gears, stages), value)
}

type Nudge = Int where -1 <= it <= 1

// Returns one train's ratio, or the point midway to the next larger ratio, moved by nudge/2^100.
fn hard_value(trials: [Trial], pick: u16, is_midway: Bool, nudge: Nudge) -> Fraction {
  var value = trials[Int(pick) % trials.size].ratio()
  var larger = trials.map(trial => trial.ratio()).filter(ratio => ratio.compare(value) > 0)
  larger.sort_with((a, b) => a.compare(b) < 0)
  if is_midway and larger.first() is some(next) {
    value = value.add(next).mul(Fraction { top: Integer.from_int(1), bottom: Integer.from_int(2) })
  }

  value.add(Fraction { top: Integer.from_int(nudge), bottom: Integer.from_int(1).shl(100) })
}

test "a value at or beside a tie gets the model's train" (
  request: Request,
  pick: u16,
  is_midway: Bool,
  nudge: Nudge,
) {
  (gears, stages) = (request.gears(), request.stages)
  trials = every_train(gears, stages)
  expect agrees_exactly(gears, stages, trials, hard_value(trials, pick, is_midway, nudge))
}

test "a value that's only known by its bounds gets the model's train" (
  request: Request,
  pick: u16,
  is_midway: Bool,
  nudge: Nudge,
) {
  (gears, stages) = (request.gears(), request.stages)
  trials = every_train(gears, stages)
  value = hard_value(trials, pick, is_midway, nudge)
  hidden = root_two().sub(root_two()).add(Number.from_ratio(in_lowest_terms(value)))

  // No bounds can settle a value where the best train changes.
  (below, above) = (hard_value(trials, pick, is_midway, -1), hard_value(trials, pick, is_midway, 1))
  if nudge == 0 and best_of(trials, below) != best_of(trials, above) {
    expect hidden.best_train(stages, gears, work_limit: 200) fails confrac.Unsettled(failure)
      and failure.bounds.contains(in_lowest_terms(value))
    return
  }

  best = best_of(trials, value)
  train = hidden.best_train(stages, gears, work_limit: 200)
  expect best.is_given_as(train) and train.error.contains(in_lowest_terms(best.ratio().sub(value)))
  expect train.error is :between(low, high)
    and Fraction.of(high).sub(Fraction.of(low)).compare(Fraction.of(Ratio(1, 10.pow(15)))) <= 0
}
