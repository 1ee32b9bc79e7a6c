import ./changes { Change }
import ./helpers { start, village_after }

test "the victim speaks, and so does one onlooker" {
  expect reactions(start, village_after([:shrink([0, 5, 0, 0, 0, 0])]), 1) == [
    `"I had stairs," says Agnes, from very near her own ceiling. "I remember stairs."`,
    "Crane looks into whether any of this can be taxed.",
  ]
}

test "an onlooker remarks on who has gone" {
  expect reactions(start, village_after([:remove(:crane, :transform)]), 0)[1]
    .contains("That dog has Crane's eyes")
}

test "a spaniel and the dead don't talk" {
  spaniel = village_after([:remove(:agnes, :transform)])
  dead = village_after([:remove(:agnes, :kill)])
  expect reactions(spaniel, village_after([:seize(:you, :mill)], spaniel), 0)[0]
    .ends_with("brings you a stick.")
  expect reactions(dead, village_after([:seize(:you, :mill)], dead), 0)[0]
    == "Agnes, being dead, raises no objection."
}

test "every line names its own speaker" (neighbor: Neighbor, news: News) {
  expect voice(neighbor, news).contains(person_of(neighbor).title)
}

test "every grant gets a reaction, even in an empty village" {
  var empty = start
  for person in start.neighbors() { empty = village_after([:remove(person, :exile)], empty) }
  expect reactions(empty, empty, 3) == ["There's nobody in the village to remark on it."]
  expect reactions(start, start, 3) == ["Dora doesn't notice a thing."]
}

// A missing row would fall through to another piece of news, which didn't happen.
test "each piece of news has a line of its own" {
  neighbor = each(Neighbor.all)
  all = Fate.all.map(fate => News.met(fate))
    + Quality.all.filter(quality => quality != :fondness).map(quality => News.lost(quality))
    + [:wedded, :jilted, :elected, :unseated, :evicted, :cramped, :lucky, :warmer, :colder]
  expect Set.of(all.map(news => voice(neighbor, news))).size == all.size
}

test "a departure is mourned, barked at or waved off, as it happened" {
  neighbor = each(Neighbor.all)
  lines = [Fate.dead, :spaniel, :exiled].map(fate => about_a_departure(neighbor, fate, "Nemo"))
  expect lines.all(line => line.contains("Nemo") and line.contains(person_of(neighbor).title))
  expect ["funeral", "coffin", "died", "wake", "grave"].any(word => lines[0].contains(word))
  expect ["dog", "ears", "improved", "bowl", "sheep"].any(word => lines[1].contains(word))
  expect ["overseas", "waves", "roll", "left", "letter"].any(word => lines[2].contains(word))
}

test "whoever gains or loses the mayor's office has a line about it, and nobody else does" {
  before = Village { ..start, mayor: each(Person.all) }
  for winner in Person.all {
    for change in [Change.rig_election(winner), :elect(winner), :depose] {
      village = change.applied_to(before) else continue
      lines = reactions(before, village, 0).filter(line => line.lower_ascii().contains("mayor"))
      for person in start.neighbors() {
        line = lines.first_where(told => told.contains(person.title)) else ""
        expect line.is_empty() == (before.mayor != person and village.mayor != person)
        expect line.contains("no longer mayor") == (before.mayor == person)
      }
    }
  }
}
