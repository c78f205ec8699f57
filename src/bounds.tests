fn parse(lines: [Str]) -> Bounds { Bounds.parse(lines.join("\n"), []) }

fn fit_of(lines: [Str], message: Str) -> Fit {
  parse(lines).fit(wording.split(message, []).wording())
}

// Returns the lower bound of each of the message's numbers that has terms.
fn lows(fit: Fit) -> Map<Int, F64> { Map.of_pairs(fit.terms.map((at, terms) => (at, terms.low))) }

test "blank lines and comments are skipped, but still numbered" {
  lines: List<Str> = ["\u{feff}# 2 m \{\r", " \r", "  # air", "rank #\{0..}\r"]
  expect fit_of(lines, "rank #5").line_numbers == [4]
  expect parse(lines + ["T", "}"]) fails BadLine { number: 5, problem: :no_braces }
}

test "the earliest line with terms for a number wins, and the others still fit" {
  fit = fit_of([`soil T= {} q= {1..}`, `top T= {2..}`, `T= {3..}`, `{4..}`], "soil T= 9 q= 9")
  expect lows(fit) == Map.of_pairs([(0, 3.0), (1, 1.0)])
  expect fit.line_numbers == [1, 3, 4]
}

test "terms from several lines don't combine" {
  expect fit_of([`T {patchy}`, `T {0..}`], "T 5").terms_at(0) == Terms { is_patchy: true }
}

test "where a line's fits overlap, the leftmost wins" {
  expect lows(fit_of([`{1..} {2..}`], "9 9 9")) == Map.of_pairs([(0, 1.0), (1, 2.0), (2, 2.0)])
}

// In a pattern, a number's braces have terms if it's `true`.
type Token = a | aa | number(Bool)
type Tokens = List<Token> where it.size <= 4

fn is_number(token: Token) -> Bool { token is :number(_) }

fn shown(tokens: [Token], number: fn(Int, Bool) -> Text) -> List<Text> {
  List.filled_by(tokens.size, at => match tokens[at] {
    :a => Text("a")
    :aa => Text("aa")
    :number(has_terms) => number(at, has_terms)
  })
}

test "patterns fit as in a model that compares whole words" (
  drawn: List<Tokens>,
  message: List<Token>,
) {
  said = shown(message, (_, _) => "7")
  var lines = List<Text>(), expected = Map<Int, F64>(), fitted = List<Int>()
  for index, line in drawn.filter(tokens => tokens.any(is_number)) {
    // Each pair of braces has a bound of its own.
    braces = shown(line, (at, has_terms) => if has_terms { "\{{10 * index + at}..}" } else { `{}` })
    lines.push(braces.join(" "))
    for start in 0..said.size {
      if not said[start..].starts_with(shown(line, (_, _) => "7")) { continue }

      fitted.push_unique(index + 1)
      for at, token in line {
        place = Int(message[..start + at].count(is_number))
        if token is :number(true) and not expected.has(place) {
          expected[place] = F64(10 * index + at)
        }
      }
    }
  }

  fit = fit_of(lines.map(line => line[..]), said.join(" "))
  expect lows(fit) == expected and fit.line_numbers == fitted
}
