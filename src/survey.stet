// The tables that `look` prints.
import ./village {
  Building, Person, Quality, Village, hatred, indifference, liking, love, own_qualities,
}

pub fn feeling(fondness: Int) -> Str {
  if fondness >= love { return "loves you" }
  if fondness >= liking { return "likes you" }
  if fondness >= indifference { return "nods to you" }
  if fondness > hatred { "dislikes you" } else { "hates you" }
}

fn remarks(village: Village, person: Person) -> Text {
  fondness = village.amount(person, :fondness)
  match village.fate(person) {
    :resident => if person is :you { "" } else { "{feeling(fondness)} ({fondness})" }
    :exiled => "overseas ({fondness})"
    :spaniel => "a spaniel ({fondness})"
    :dead => "dead"
  }
}

// Pads each cell to the width of its column.
fn columns(rows: [List<Text>]) -> List<Text> {
  rows.map(row => {
    var line = "  "
    for at, cell in row {
      line.add(cell.pad_end((rows.map(r => r[at].size).max() else 0) + 1))
    }

    Text(line.trim_end())
  })
}

pub fn survey(village: Village) -> List<Text> {
  var people: List<List<Text>> = [
    [""] + own_qualities.map(quality => "{quality.name}") + ["fondness"],
  ]
  for person in Person.all {
    label = if person is :you { "you" } else { "{person.title}, {person.role}" }
    amounts = own_qualities.map(quality => village.amount(person, quality).with_commas())
    people.push([label] + amounts + [remarks(village, person)])
  }

  var buildings: List<List<Text>> = [["", "rooms", "owner"]]
  for building in Building.all {
    rooms = village.rooms(building).with_commas()
    buildings.push(["the {building.name}", rooms, village.owner(building).title])
  }

  posts = "  Mayor: {village.mayor?.title else "nobody"}. Your spouse: {village.spouse?.title else "nobody"}."
  columns(people) + [""] + columns(buildings) + ["", posts]
}
