// Which titles a search finds.
import unicode
import ./digits

pub type TitleSearch { exact: Text, plain: Text, look: Text }

pub fn TitleSearch.new(words: Str) -> TitleSearch {
  plain = plain_key(words)
  TitleSearch { exact: unicode.name_key(words), plain, look: look_key(plain) }
}

// The loosest key alone could lose a match, since dropping a character may join a letter to an
// accent.
pub fn TitleSearch.finds(self, title: Str) -> Bool {
  plain = plain_key(title)
  plain.contains(@plain)
    or look_key(plain).contains(@look)
    or unicode.name_key(title).contains(@exact)
}

// Spells text as it's typed in Cairo. NFD splits a letter such as أ, آ, ؤ or ئ into a plain one and
// a mark, which is dropped with the others.
fn plain_key(text: Str) -> Text {
  var plain = ""
  for char in unicode.nfd(text).chars {
    match char {
      '\u{64b}'..='\u{655}' | '\u{670}' | '\u{640}' => {}  // The marks and the tatweel.
      '\u{671}' => plain.push_char('\u{627}')              // Alef wasla counts as alef.
      '\u{649}' => plain.push_char('\u{64a}')              // Alef maksura counts as yeh.
      '\u{629}' => plain.push_char('\u{647}')              // Teh marbuta counts as heh.
      else => plain.push_char(digits.western(char))
    }
  }

  unicode.name_key(plain)
}

// Spells a plain key as it looks, whichever keyboard or document it came from.
fn look_key(plain: Str) -> Text {
  var look = ""
  for char in plain.chars {
    match char {
      // The joiners, and the marks that set the text's direction.
      '\u{61c}' | '\u{200c}'..='\u{200f}' | '\u{202a}'..='\u{202e}' | '\u{2066}'..='\u{2069}' => {}
      '\u{fef5}'..='\u{fefc}' => look.add("\u{644}\u{627}")  // Lam and alef as one character.
      '\u{6cc}' => look.push_char('\u{64a}')                 // Persian yeh counts as yeh.
      '\u{6a9}' => look.push_char('\u{643}')                 // Persian kaf counts as kaf.
      else => look.push_char(char)
    }
  }

  // Most titles have none of those, and so are a key already.
  if look == plain { look } else { unicode.name_key(look) }
}

// Whatever else a search allows for, it never misses a title that has its words as they were typed,
// or as they're typed in Cairo.
pub proof fn no_closer_match_is_missed(words: Str, title: Str) {
  claim if unicode.name_key(title).contains(unicode.name_key(words)) {
    TitleSearch(words).finds(title)
  }

  claim if plain_key(title).contains(plain_key(words)) { TitleSearch(words).finds(title) }
}
