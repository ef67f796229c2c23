fn kinds(text: Str) -> List<TokenKind> { split(text).map(token => token.kind) }

test "a mixed number is one numeral, however it's typed" {
  expect kinds(each("1 3/8", "1-3/8", "1⅜", "1 ⅜", "1-⅜", "1  3\u{2044}8")) == [:numeral("1 3/8")]
}

test "a hyphen or a slash between two numbers stays a sign" {
  expect kinds("+0-1/64") == [:plus, :numeral("0"), :minus, :numeral("1/64")]
  expect kinds("1/2-3/4") == [:numeral("1/2"), :minus, :numeral("3/4")]
  expect kinds(".495/.505") == [:numeral(".495"), :slash, :numeral(".505")]
  expect kinds(".500-1/64") == [:numeral(".500"), :minus, :numeral("1/64")]
}

expect kinds("+/−") == [:plus_or_minus]

test "a typeset sign is read as the plain one, whatever is around it" {
  (plain, typeset) = each(("-", "−"), ("-", "–"), ("/", "\u{2044}"), ("'", "′"), ("'", "’"))
  pieces = ["", "+", "-", "/", "'", "1", "in^"]
  for first in pieces {
    for second in pieces {
      for third in pieces {
        text = "{first}{second}{third}2"
        expect (kinds(text.replace(plain, typeset)) catch _ { [] }) == (kinds(text) catch _ { [] })
      }
    }
  }
}

test "a power is read in each of its forms" {
  expect kinds(each("in^2", "in2", "in²", "in.²")) == [:word("in"), :power(2)]
  expect kinds("s⁻¹") == [:word("s"), :power(-1)]
  expect kinds("m²·K") == [:word("m"), :power(2), :word("K")]
  expect kinds("5ft3in") == [:numeral("5"), :word("ft"), :numeral("3"), :word("in")]
  expect kinds("5'3") == [:numeral("5"), :word("'"), :numeral("3")]
}

test "a point is a decimal point only where that's certain" {
  expect kinds("1·25") == [:numeral("1.25")]
  expect kinds("No.3") == [:word("No"), :numeral("3")]
  expect split(each("2 ft.6 in", ". 5 in")) fails Refusal { reason: :unreadable, .. }
}

test "what isn't known is refused" {
  expect split(each("3 × 4", "in^", "in^999", "2^3")) fails Refusal { reason: :unreadable, .. }
}

test "the longest name is joined" {
  names = ["SWG", "impgal", "imp"]
  joined = join_names(split("S.W.G. imp. gal h"), words => names.has(words.join("")))
  expect joined.map(token => token.kind) == [:word("SWG"), :word("impgal"), :word("h")]
}

test "no text makes the scanner panic" (text: Text) {
  _ = split(text) catch _ {}
}
