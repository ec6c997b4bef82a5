// Which rows of the list a search finds.
import text_search
import unicode
import ./listing { Entry }

// A `name` is such as "row 3", and a `time` such as "02:25" or "02:25:36".
pub type Term = name(Text) | time(Text) | word(Text)

pub fn terms_in(typed: Str) -> List<Term> {
  var terms = List<Term>()
  for word in unicode.words(plain(typed)) {
    if is_number(word)
        and terms.last() is some(:word(noun))
        and noun is "row" | "lane" | "move" | "swing" {
      terms[terms.size - 1] = :name("{noun} {word}")
    } else {
      terms.push(if time_in(word) is some(time) { :time(time) } else { :word(word) })
    }
  }

  terms
}

pub fn finds(terms: [Term], entry: Entry) -> Bool {
  texts = [entry.name[..], entry.kind[..], entry.route[..]]
  terms.all(term => match term {
    :name(name) => texts.any(text => has_whole_name(text, name))
    :time(time) => entry.clock.starts_with(time)
    :word(word) => texts.any(text => text_search.contains(text, word))
  })
}

// A space on each side of the name keeps "row 1" from finding "Row 14". So the text gets a space at
// each end too, and loses the bracket that follows the name in "(may be the same as Move 61)".
fn has_whole_name(text: Str, name: Str) -> Bool {
  text_search.contains(" {text.replace(")", "")} ", " {name} ")
}

// This is in lower case, with no accents, and with the digits of any script as 0 to 9.
fn plain(typed: Str) -> Text {
  var text = ""
  for char in text_search.fold(typed).chars {
    if unicode.digit_value(char) is some(digit) {
      text.add("{digit}")
    } else {
      text.push_char(char)
    }
  }

  text
}

fn is_number(word: Str) -> Bool {
  not word.is_empty() and word.bytes.all(byte => byte.is_digit())
}

// The hour may have one digit, as a spreadsheet shows it.
fn time_in(word: Str) -> Text? {
  time = if word.find(':') == 1 { "0{word}" } else { Text(word) }
  parts = time.split(':').list()
  if parts.size is 2 | 3 and parts.all(part => part.size == 2 and is_number(part)) {
    time
  } else {
    none
  }
}

expect terms_in(" Unload ROW\u{a0}٣ 3 2:25 lane")
  == [:word("unload"), :name("row 3"), :word("3"), :time("02:25"), :word("lane")]

expect terms_in("move 02:25:36 02:2 rows 3")
  == [:word("move"), :time("02:25:36"), :word("02:2"), :word("rows"), :word("3")]
