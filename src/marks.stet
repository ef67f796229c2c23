// What a drawing writes around a size, such as "TYP" and "REF". None of it changes a figure.
import ./tokens { Token }

// `tokens` is what's left for the parser.
pub data Marked { tokens: List<Token>, is_reference: Bool = false }

pub fn read(tokens: [Token]) -> Marked {
  var marked = Marked { tokens: copy tokens }
  while marked.take_outer_mark() {}

  marked
}

fn Marked.take_outer_mark(edit self) -> Bool {
  first = @tokens.first() else return false
  last = @tokens[@tokens.size - 1]
  if is_word(last, ["typ", "ref"]) {
    if is_word(last, ["ref"]) { @is_reference = true }
    _ = @tokens.pop()
  } else if first.kind == :open and last.kind == :close {
    // If these aren't a pair, the parser refuses the brackets that are left.
    @is_reference = true
    @tokens = copy @tokens[1..@tokens.size - 1]
  } else {
    return false
  }

  true
}

fn is_word(token: Token, words: [Str]) -> Bool {
  token.kind is :word(word) and words.has(word.lower_ascii())
}
