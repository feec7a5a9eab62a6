// Each row has the ways to type one letter, and no two rows match.
const letters: List<List<Text>> = [
  ["ا", "أ", "إ", "آ", "ٱ", "ا\u{654}", "ا\u{655}", "ا\u{653}"],
  ["و", "ؤ", "و\u{654}"],
  ["ي", "ئ", "ى", "ي\u{654}"],
  ["ه", "ة"],
  ["ء"],
  ["ت"],
  ["e", "E"],
  ["\u{e9}", "\u{c9}", "e\u{301}"],
  [" "],
  ["0", "٠", "۰"],
  ["1", "١", "۱"],
  ["2", "٢", "۲"],
  ["3", "٣", "۳"],
  ["4", "٤", "۴"],
  ["5", "٥", "۵"],
  ["6", "٦", "۶"],
  ["7", "٧", "۷"],
  ["8", "٨", "۸"],
  ["9", "٩", "۹"],

  // Unicode's other letters that can be typed with a separate hamza, which is ignored.
  ["\u{6d5}", "\u{6c0}", "\u{6d5}\u{654}"],
  ["\u{6c1}", "\u{6c2}", "\u{6c1}\u{654}"],
  ["\u{6d2}", "\u{6d3}", "\u{6d2}\u{654}"],
]

const ignored =
  "\u{640}\u{64b}\u{64c}\u{64d}\u{64e}\u{64f}\u{650}\u{651}\u{652}\u{653}\u{654}\u{655}\u{670}"

// How a letter is typed, and the marks that follow it. Each number wraps around.
data Typing { spelling: u8, marks: List<u8> }
data Letter { row: u8, in_title: Typing, in_search: Typing }

fn Letter.spellings(self) -> List<Text> { letters[Int(@row) % letters.size] }

fn Letter.typed(self, how: Typing) -> Text {
  (spellings, marks) = (@spellings(), ignored.char_list())
  spellings[Int(how.spelling) % spellings.size]
    + how.marks.map(mark => "{marks[Int(mark) % marks.size]}").join("")
}

fn first_spellings(text: [Letter]) -> Text { text.map(letter => letter.spellings()[0]).join("") }

test "a search finds just the titles that have its letters, however each is typed" (
  before: List<Letter>,
  wanted: List<Letter>,
  after: List<Letter>,
) {
  search = TitleSearch(wanted.map(letter => letter.typed(letter.in_search)).join(""))
  for title in [before[..] + wanted + after, before[..] + after] {
    expect search.finds(title.map(letter => letter.typed(letter.in_title)).join(""))
      == first_spellings(title).contains(first_spellings(wanted).trim())
  }
}

// A character that isn't listed above only counts as itself.
fn counts_as(char: Char) -> Text {
  if ignored.contains("{char}") { return "" }
  letters.first_where(row => row.has("{char}")).map(row => row[0]) else "{char}"
}

test "two of Unicode's Arabic characters match just if they count as the same" {
  arabic = List.filled_by(0x100, i => Char.of(u32(0x600 + i)) else panic("these are characters"))
  samples = (arabic[..] + "0123456789".char_list()).map(char => ("<{char}>", counts_as(char)))
  for (words, wanted) in samples {
    search = TitleSearch(words)
    for (title, letter) in samples { expect search.finds(title) == (letter == wanted) }
  }
}

// Without the mark between them, the e and its accent are one letter.
test "a title is found with or without a mark that parts a letter from its accent" {
  title = "cafe{each("\u{640}", "\u{654}")}\u{301}"
  expect TitleSearch("cafe").finds(title) and TitleSearch("caf\u{e9}").finds(title)
}
