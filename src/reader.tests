// A reader who knows the village only from what's printed. It shares no code with the story.
import ./village { Amount, Building, Fate, Person, Quality, Village }

pub fn number(digits: Str) -> Amount {
  Amount.of(digits.replace(",", "").to_int() else panic("not a number")) else panic("too large")
}

fn person_called(title: Str) -> Person? { Person.all.first_where(person => person.title == title) }

fn holder(title: Str) -> Person? {
  if title == "nobody" { none } else { person_called(title) else panic("no such person") }
}

// Brings the reader's village up to date. It's false if the line starts from something that the
// reader knows to be otherwise, or tells of no change.
pub fn read_ledger_line(edit village: Village, line: Str) -> Bool {
  (subject, some(entries)) = line.cut_text(": ") else return false
  for entry in entries.split_text(", ") {
    before = village
    is_right = if person_called(subject) is some(person) {
      read_about_person(edit village, person, entry.words().list())
    } else if Building.from_name(subject.trim_prefix("the ")) is some(building) {
      read_about_building(edit village, building, entry.words().list())
    } else {
      match (subject, entry.words().list()[..]) {
        ("mayor", [was, "->", now]) => replace(edit village.mayor, holder(now)) == holder(was)
        ("your spouse", [was, "->", now]) =>
          replace(edit village.spouse, holder(now)) == holder(was)
        else => false
      }
    }

    if not is_right or village == before { return false }
  }

  true
}

fn read_about_person(edit village: Village, person: Person, words: [Str]) -> Bool {
  edit villager = village.villagers[Int(person)]
  match words {
    [fate] => {
      villager.fate = Fate.from_name(fate) else return false
      true
    }
    [name, was, "->", now] => {
      quality = Quality.from_name(name) else return false
      replace(edit villager.amounts[Int(quality)], number(now)) == number(was)
    }
    else => false
  }
}

fn read_about_building(edit village: Village, building: Building, words: [Str]) -> Bool {
  edit property = village.properties[Int(building)]
  match words {
    ["rooms", was, "->", now] => replace(edit property.rooms, number(now)) == number(was)
    ["owner", was, "->", now] => {
      owner = person_called(now) else return false
      replace(edit property.owner, owner).title == was
    }
    else => false
  }
}

// Whether the tables that `look` prints show this village.
pub fn is_shown(village: Village, lines: [Text]) -> Bool {
  rows = lines.map(line => line.words().list().join(" "))
  are_people_shown = Person.all.all(person => {
    villager = village.villagers[Int(person)]
    label = if person is :you { "you" } else { "{person.title}, {person.role}" }
    start = "{label} {villager.amounts[..7].map(amount => amount.with_commas()).join(" ")}"
    fondness = villager.amounts[7]
    rows.any(row => match villager.fate {
      :resident if person is :you => row == start
      :resident => row.starts_with("{start} ") and row.ends_with(" you ({fondness})")
      :exiled => row == "{start} overseas ({fondness})"
      :spaniel => row == "{start} a spaniel ({fondness})"
      :dead => row == "{start} dead"
    })
  })

  are_buildings_shown = Building.all.all(building => {
    property = village.properties[Int(building)]
    rows.has("the {building.name} {property.rooms.with_commas()} {property.owner.title}")
  })

  (mayor, spouse) = (village.mayor?.title else "nobody", village.spouse?.title else "nobody")
  are_people_shown
    and are_buildings_shown
    and rows.has("coins debt age health strength wits looks fondness")
    and rows.has("Mayor: {mayor}. Your spouse: {spouse}.")
}

// A paragraph and the items that hang under it, each unwrapped.
pub data Paragraph { text: Text, items: List<Text> = [] }

pub fn paragraphs(lines: [Text]) -> List<Paragraph> {
  var all = List<Paragraph>()
  for line in lines {
    if line == "" {
      all.push(Paragraph { text: "" })
      continue
    }

    edit last = all[all.size - 1]
    if line.strip_prefix("  - ") is some(item) {
      last.items.push(item)
    } else if last.items.is_empty() {
      last.text = "{last.text} {line}".trim()
    } else {
      last.items[last.items.size - 1].add(" {line.trim()}")
    }
  }

  all
}
