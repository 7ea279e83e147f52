// The name of a manuscript or a phrase. It's one word in any script, and other people's terminals
// will print it.
pub type Name = Text where is_name(it)

fn is_name(text: Str) -> Bool {
  1 <= text.size <= 128
    and text.char_list().all(c => not c.is_space() and not c.is_unsafe_to_print())
}
