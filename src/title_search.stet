// Which titles a search finds.
import unicode

pub type TitleSearch { exact: Text }

pub fn TitleSearch.new(words: Str) -> TitleSearch { TitleSearch { exact: unicode.name_key(words) } }

pub fn TitleSearch.finds(self, title: Str) -> Bool { unicode.name_key(title).contains(@exact) }

// Whatever else a search allows for, it never misses a title that has its words as they were typed.
pub proof fn no_exact_match_is_missed(words: Str, title: Str) {
  claim if unicode.name_key(title).contains(unicode.name_key(words)) {
    TitleSearch(words).finds(title)
  }
}
