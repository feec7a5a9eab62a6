// Which titles a search finds.
import unicode
import ./digits

// A search's words as three keys, each of which allows for more spellings than the one before.
//
// All three are needed, since dropping a character may join a letter to its accent and lose a
// match:
// - Only `caseless` finds "cafe" in "cafe" + a tatweel + an accent, which the others make "café".
// - Only `unmarked` finds "امين cafe" in "أمين cafe" + a direction mark + an accent. `caseless`
//   keeps the hamza, and `no_lookalikes` makes it "café".
// - Only `no_lookalikes` finds a title by a Persian letter, or by words pasted with a direction
//   mark.
pub type TitleSearch {
  caseless: Text,       // Without case or the spaces around it, and with letters joined to accents.
  unmarked: Text,       // Also without Arabic marks, and with one form of each letter and digit.
  no_lookalikes: Text,  // Also without unseen characters, or ones that only look like the usual.
}

pub fn TitleSearch.new(words: Str) -> TitleSearch {
  unmarked = unmarked_key(words)
  TitleSearch {
    caseless: unicode.name_key(words),
    unmarked,
    no_lookalikes: no_lookalikes_key(unmarked),
  }
}

// `caseless` is tried last, since it's so seldom the only one that matches.
pub fn TitleSearch.finds(self, title: Str) -> Bool {
  unmarked = unmarked_key(title)
  unmarked.contains(@unmarked)
    or no_lookalikes_key(unmarked).contains(@no_lookalikes)
    or unicode.name_key(title).contains(@caseless)
}

// Spells text as it's typed in Cairo. NFD splits a letter such as أ, آ, ؤ or ئ into a plain one and
// a mark, which is dropped with the others.
fn unmarked_key(text: Str) -> Text {
  var key = ""
  for char in unicode.nfd(text).chars {
    match char {
      '\u{64b}'..='\u{655}' | '\u{670}' | '\u{640}' => {}  // The marks and the tatweel.
      '\u{671}' => key.push_char('\u{627}')                // Alef wasla counts as alef.
      '\u{649}' => key.push_char('\u{64a}')                // Alef maksura counts as yeh.
      '\u{629}' => key.push_char('\u{647}')                // Teh marbuta counts as heh.
      else => key.push_char(digits.western(char))
    }
  }

  unicode.name_key(key)
}

// Spells an unmarked key as it looks, whichever keyboard or document it came from.
fn no_lookalikes_key(unmarked: Str) -> Text {
  var key = ""
  for char in unmarked.chars {
    match char {
      // The joiners, and the marks that set the text's direction.
      '\u{61c}' | '\u{200c}'..='\u{200f}' | '\u{202a}'..='\u{202e}' | '\u{2066}'..='\u{2069}' => {}
      '\u{fef5}'..='\u{fefc}' => key.add("\u{644}\u{627}")  // Lam and alef as one character.
      '\u{6cc}' => key.push_char('\u{64a}')                 // Persian yeh counts as yeh.
      '\u{6a9}' => key.push_char('\u{643}')                 // Persian kaf counts as kaf.
      else => key.push_char(char)
    }
  }

  // Most titles have none of those, and so are a key already.
  if key == unmarked { key } else { unicode.name_key(key) }
}

// Whatever else a search allows for, it never misses a title that has its words apart from case, or
// as they're typed in Cairo.
pub proof fn no_looser_key_loses_a_title(words: Str, title: Str) {
  claim if unicode.name_key(title).contains(unicode.name_key(words)) {
    TitleSearch(words).finds(title)
  }

  claim if unmarked_key(title).contains(unmarked_key(words)) { TitleSearch(words).finds(title) }
}
