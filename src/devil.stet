// The devil's search for a way to make wishes true, and his choice of the laziest.
import ./changes { Change, are_fates_lawful, is_theft }
import ./ideas
import ./village { Village }
import ./wishes { Wish, demands }

pub const max_changes = 4

pub data Method { changes: List<Change> }

pub fn Method.effort(self) -> Int { @changes.sum(change => change.effort()) }

// The village after all of the changes, or none if one of them can't be made.
pub fn Method.outcome(self, village: Village) -> Village? {
  claim if result is some(end) {
    end.thefts == village.thefts + @changes.count(change => is_theft(change))
  }

  claim if result is some(end) { are_fates_lawful(village, end) }

  var after = village
  for change in @changes { after = try change.applied_to(after) }
  after
}

pub fn Method.grants(self, wishes: [Wish], village: Village) -> Bool {
  @outcome(village) is some(after) and wishes.all(wish => wish.is_true(after))
}

// Tries combinations of changes, and returns each that makes all of the wishes true. The shorter
// ones come first, so that they win a tie.
pub fn methods_found(wishes: [Wish], village: Village) -> List<Method> {
  var found = List<Method>(), changes = List<Change>()
  explore(wishes, village, edit changes, edit found)
  for edit method in found {
    shorter = method.without_repeats()
    if shorter != method and shorter.grants(wishes, village) { method = shorter }
  }

  found.sort_by_int(method => method.changes.size)
  found
}

fn explore(wishes: [Wish], now: Village, edit changes: List<Change>, edit found: List<Method>) {
  // The newest wish is the likeliest to be false.
  if wishes.last_where(wish => not wish.is_true(now)) is none {
    found.push(Method { changes })
    return
  }

  if changes.size == max_changes { return }
  for change in next_ideas(wishes, now) {
    after = change.applied_to(now) else continue
    changes.push(change)
    explore(wishes, after, edit changes, edit found)
    _ = changes.pop()
  }
}

// Every false condition has to be met sooner or later. He starts with the one that's furthest from
// true, since meeting it may meet the others. If he has no idea for one, the combination is
// hopeless.
fn next_ideas(wishes: [Wish], now: Village) -> List<Change> {
  var chosen = List<Change>(), furthest = (0, 0)
  for wish in wishes {
    for condition in wish.conditions {
      if condition.holds(wish.then, now) { continue }
      thought = ideas.for_condition(condition, wish.then, now)
      distance = thought.map(change => weight(change)).max() else return []
      if distance > furthest { (chosen, furthest) = (thought, distance) }
    }
  }

  chosen
}

// Effort is rounded to handfuls of coins or years, so the exact amount breaks a tie.
fn weight(change: Change) -> (Int, Int) {
  (
    change.effort(),
    if change is :spoil(_, shares) | :conjure(_, shares) { shares.sum() } else { 0 },
  )
}

// A combination may play the same trick twice, when a side effect has undone part of it. This plays
// it once, at the later point, which is less effort.
fn Method.without_repeats(self) -> Method {
  var changes = List<Change>()
  for change in @changes {
    var whole = change
    for at, earlier in changes {
      whole = earlier.joined_with(change) else continue
      changes.remove(at)
      break
    }

    changes.push(whole)
  }

  Method { changes }
}

// Judges each method afresh, so that no slip in the search can make a false wish count as granted.
// Between equal efforts, he takes the first.
pub fn cheapest(methods: [Method], wishes: [Wish], village: Village) -> Method? {
  claim (result is none) == every method in methods { not method.grants(wishes, village) }
  claim if result is some(chosen) {
    chosen.grants(wishes, village) and any method in methods { method == chosen }
  }

  claim if result is some(chosen) {
    every method in methods {
      if method.grants(wishes, village) { chosen.effort() <= method.effort() }
    }
  }

  var best: Method? = none
  for method in methods {
    if best is some(known) and known.effort() <= method.effort() { continue }
    if method.grants(wishes, village) { best = method }
  }

  best
}

// How he grants a wish that follows the earlier ones, if he can.
pub fn laziest(earlier: [Wish], wish: Wish) -> Method? {
  // He passes over no method that he found and that works, except for one that's no more effort.
  claim every method in methods_found(demands(earlier, wish), wish.then) {
    if method.grants(demands(earlier, wish), wish.then) {
      result is some(chosen) and chosen.effort() <= method.effort()
    }
  }

  demanded = demands(earlier, wish)
  cheapest(methods_found(demanded, wish.then), demanded, wish.then)
}
