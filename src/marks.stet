// What a drawing writes around a size, such as "Ø", "TYP" and "REF". None of it changes a figure.
import ./glossary { Glossary }
import ./refusal { Refusal }
import ./tokens { Shape, Token, is_number_sign, shape_of }

// `tokens` is what's left for the parser, which has a `:shape` where a mark stood inside the
// quantity.
pub data Marked { tokens: List<Token>, shape: Shape? = none, is_reference: Bool = false }

pub fn read(tokens: [Token], glossary: Glossary, is_for_lengths: Bool) -> Marked {
  var marked = Marked { tokens: copy tokens }
  if is_for_lengths { marked.find_shape(glossary) }
  while marked.take_outer_mark() {}

  marked
}

fn Marked.find_shape(edit self, glossary: Glossary) {
  for index in 0..@tokens.size {
    shape = @shape_at(index, glossary) else continue
    if @shape is not none {
      fail Refusal(:unreadable, "a size can have only one mark of a diameter or a radius")
    }

    // "R-16" isn't a radius of minus 16.
    is_first = @tokens[..index].all(token => token.kind == :open)
    if is_first and @tokens.get(index + 1) is some(next) and next.is_dash() {
      fail Refusal(:unreadable, "write the size after its mark with no dash")
    }

    @shape = shape
    @tokens[index].kind = :shape
  }
}

fn Marked.shape_at(self, index: Size, glossary: Glossary) -> Shape? {
  :word(word) = @tokens[index].kind else return none
  shape = try shape_of(word)
  match word.lower_ascii() {
    "r" if @is_gauge_letter(index, glossary) => none
    "rad" if @could_cancel_an_angle() => none
    else => shape
  }
}

// The R of "R drill" names the drill. In "R No. 30 drill" the number does, though the tables have
// No as the name of a gauge.
fn Marked.is_gauge_letter(self, index: Size, glossary: Glossary) -> Bool {
  next = @tokens.get(index + 1) else return false
  next.kind is :word(name)
    and not is_number_sign(name)
    and glossary.tables.could_be_gauge(name, glossary.origin)
}

// A length can have radians in it, as "1 in rad/deg" does, but only with a power or a unit below
// the line.
fn Marked.could_cancel_an_angle(self) -> Bool {
  for index, token in @tokens {
    if token.kind is :power(_) or is_word(token, ["per"]) { return true }
    if token.kind == :slash and @tokens.get(index + 1)?.kind is some(:word(_) | :open) {
      return true
    }
  }

  false
}

fn Marked.take_outer_mark(edit self) -> Bool {
  first = @tokens.first() else return false
  last = @tokens[@tokens.size - 1]
  if first.kind == :shape {
    _ = @tokens.remove(0)
  } else if last.kind == :shape or is_word(last, ["typ", "ref"]) {
    if is_word(last, ["ref"]) { @is_reference = true }
    _ = @tokens.pop()
  } else if first.kind == :open and last.kind == :close {
    // If these aren't a pair, the parser refuses the brackets that are left.
    @is_reference = true
    @tokens = copy @tokens[1..@tokens.size - 1]
  } else {
    return false
  }

  true
}

fn is_word(token: Token, words: [Str]) -> Bool {
  token.kind is :word(word) and words.has(word.lower_ascii())
}
