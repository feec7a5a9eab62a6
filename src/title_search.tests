// Each row has the ways to type the letters that come first in it, and no two rows are the same.
const letters: List<List<Text>> = [
  ["ا", "أ", "إ", "آ", "ٱ", "ا\u{654}", "ا\u{655}", "ا\u{653}"],
  ["و", "ؤ", "و\u{654}"],
  ["ي", "ئ", "ى", "ي\u{654}", "\u{6cc}", "\u{6cc}\u{654}"],
  ["ك", "\u{6a9}"],
  ["ل"],
  [
    "لا",
    "لأ",
    "\u{fef5}",
    "\u{fef6}",
    "\u{fef7}",
    "\u{fef8}",
    "\u{fef9}",
    "\u{fefa}",
    "\u{fefb}",
    "\u{fefc}",
  ],
  ["ه", "ة"],
  ["ء"],
  ["ت"],
  ["e", "E"],
  ["\u{e9}", "\u{c9}", "e\u{301}"],
  [" "],
  ["0", "٠", "۰"],
  ["1", "١", "۱"],
  ["2", "٢", "۲"],
  ["3", "٣", "۳"],
  ["4", "٤", "۴"],
  ["5", "٥", "۵"],
  ["6", "٦", "۶"],
  ["7", "٧", "۷"],
  ["8", "٨", "۸"],
  ["9", "٩", "۹"],

  // Unicode's other letters that can be typed with a separate hamza, which is ignored.
  ["\u{6d5}", "\u{6c0}", "\u{6d5}\u{654}"],
  ["\u{6c1}", "\u{6c2}", "\u{6c1}\u{654}"],
  ["\u{6d2}", "\u{6d3}", "\u{6d2}\u{654}"],
]

const vowel_marks =
  "\u{640}\u{64b}\u{64c}\u{64d}\u{64e}\u{64f}\u{650}\u{651}\u{652}\u{653}\u{654}\u{655}\u{670}"

const unseen = "\u{61c}\u{200c}\u{200d}\u{200e}\u{200f}\u{202a}\u{202b}\u{202c}\u{202d}\u{202e}"
  + "\u{2066}\u{2067}\u{2068}\u{2069}"

const ignored = vowel_marks + unseen

// How a letter is typed, and the marks that follow it. Each number wraps around.
data Typing { spelling: u8, marks: List<u8> }
data Letter { row: u8, in_title: Typing, in_search: Typing }

fn Letter.spellings(self) -> List<Text> { letters[Int(@row) % letters.size] }

fn Letter.typed(self, how: Typing) -> Text {
  (spellings, marks) = (@spellings(), ignored.char_list())
  spellings[Int(how.spelling) % spellings.size]
    + how.marks.map(mark => "{marks[Int(mark) % marks.size]}").join("")
}

fn first_spellings(text: [Letter]) -> Text { text.map(letter => letter.spellings()[0]).join("") }

test "a search finds just the titles that have its letters, however each is typed" (
  before: List<Letter>,
  wanted: List<Letter>,
  after: List<Letter>,
) {
  search = TitleSearch(wanted.map(letter => letter.typed(letter.in_search)).join(""))
  for title in [before[..] + wanted + after, before[..] + after] {
    expect search.finds(title.map(letter => letter.typed(letter.in_title)).join(""))
      == first_spellings(title).contains(first_spellings(wanted).trim())
  }
}

// A character that isn't listed above only counts as itself.
fn counts_as(char: Char) -> Text {
  if ignored.contains("{char}") { return "" }
  letters.first_where(row => row.has("{char}")).map(row => row[0]) else "{char}"
}

fn chars_from(first: Int, count: Size) -> List<Char> {
  List.filled_by(count, i => Char.of(u32(first + i)) else panic("these are characters"))
}

test "two of Unicode's Arabic or unseen characters match just if they count as the same" {
  chars = chars_from(0x600, 0x100) + chars_from(0x2008, 0x68) + chars_from(0xfef0, 0x10)
  samples = (chars + "0123456789".char_list()).map(char => ("<{char}>", counts_as(char)))
  for (words, wanted) in samples {
    search = TitleSearch(words)
    for (title, letter) in samples { expect search.finds(title) == (letter == wanted) }
  }
}

// Without the mark between them, the e and its accent are one letter.
test "a title is found with or without a mark that parts a letter from its accent" {
  title = "cafe{each("\u{640}", "\u{654}", "\u{200f}")}\u{301}"
  expect TitleSearch("cafe").finds(title) and TitleSearch("caf\u{e9}").finds(title)
}

// Ignoring the mark joins the e to its accent, and the words aren't in the title as they were
// typed.
test "a search isn't lost by ignoring an unseen character" {
  expect TitleSearch("امين cafe").finds("أمين cafe{each(unseen.char_list())}\u{301}")
}
