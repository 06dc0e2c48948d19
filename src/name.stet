// The name of a race or a rider. It's one word of a request, and safe to print.

pub const max_size = 24

pub type Name = Text where is_name(it)

fn is_name(text: Str) -> Bool {
  1 <= text.size <= max_size and text.bytes.all(c => c is 'a'..='z' | '0'..='9' | '-' | '_')
}
