// Arabic, Persian and Western digits match each other, in titles and in print page numbers.

// Any other character is returned as it is.
pub fn western(char: Char) -> Char {
  match char {
    '\u{660}'..='\u{669}' => Char(u8(Int('0') + Int(char) - Int('\u{660}')))
    '\u{6f0}'..='\u{6f9}' => Char(u8(Int('0') + Int(char) - Int('\u{6f0}')))
    else => char
  }
}
