// Small pieces of grammar for the text that's typed or printed.
import unicode
import ./village { Person, Quality }

// "a", "a and b", or "a, b and c".
pub fn listed(items: [Text], conjunction: Str = "and") -> Text {
  last = items.last() else return ""
  if items.size == 1 { last } else { "{items[..items.size - 1].join(", ")} {conjunction} {last}" }
}

pub fn capitalized(text: Str) -> Text {
  first = text.first_bytes(1)
  "{first.upper_ascii()}{text[first.size..]}"
}

pub fn counted(count: Int, noun: Str) -> Text {
  "{count.with_commas()} {noun}{if count == 1 { "" } else { "s" }}"
}

// "you own" or "Agnes owns".
pub fn does(person: Person, for_you: Str, for_others: Str) -> Text {
  "{person.title} {if person is :you { for_you } else { for_others }}"
}

pub fn whose(person: Person) -> Text {
  if person is :you { "your" } else { "{person.title}'s" }
}

pub fn quantity(quality: Quality, count: Int) -> Text {
  match quality {
    :coins => counted(count, "coin")
    :debt => "{counted(count, "coin")} of debt"
    :age => counted(count, "year")
    :fondness => "{counted(count, "point")} of fondness for you"
    :health | :strength | :wits | :looks => "{counted(count, "point")} of {quality.name}"
  }
}

pub fn is_word_char(char: Char) -> Bool {
  unicode.is_letter(char) or char.is_digit() or char is '\'' | '’'
}

// Leaves out any marks around the word, and is empty if the line has none.
pub fn first_word(line: Str) -> Text {
  var word = ""
  for char in line.chars {
    if is_word_char(char) { word.push_char(char) } else if not word.is_empty() { break }
  }

  word
}

expect listed(["a", "b", "c"], "or") == "a, b or c"
expect quantity(:coins, 1000) == "1,000 coins" and quantity(:wits, 1) == "1 point of wits"
