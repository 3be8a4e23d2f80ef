// Reads a sum, such as "(IHL - 5) * 32".
import unicode
import ../rules/span { Bits, most_bits }
import ../rules/sum { Sum }
import ./message { Measure }
import ./mistake { Mistake }
import ./numbers
import ./scope { Scope, letters_in }

table Sign | text: Str {
  plus     | "+"
  minus    | "-"
  times    | "*"
  open     | "("
  close    | ")"
}

table sign_for(c: Char) -> Sign? {
  '+'        => :plus
  '-'        => :minus
  '*' or '×' => :times
  '('        => :open
  ')'        => :close
  else       => none
}

type Token = sign(Sign) | number(Str) | name(Str)

// A sum that's well formed. It has no unit yet, and its name hasn't been looked up.
pub type TypedSum {
  name: Text,
  value: Term,
  pub readonly names_a_field: Bool,
  pub readonly multiplies: Bool,
}

// There's no answer for several words that name no field, which are likelier to be one misspelled
// name, such as "Cel-ID".
pub fn read(text: Str, scope: Scope) -> TypedSum? {
  known = longest_name_in(text, scope)
  tokens = if known is some((from, to)) {
    tokens_in(text[..from]) + [Token.name(text[from..to])] + tokens_in(text[to..])
  } else {
    tokens_in(text)
  }

  names = tokens.filter_map(token => if token is :name(name) { some(name) } else { none })
  if known is none and names.size > 1 { return none }
  if tokens is [:name(_), :sign(:times), :name(_)] { fail mistake.no_number() }
  TypedSum {
    name: only_one_of(names),
    value: value_of(tokens),
    names_a_field: known is not none,
    multiplies: tokens.has(:sign(:times)),
  }
}

// `unit` is how many bits each of a width's units has, and a count's is 1.
pub fn TypedSum.measure(self, unit: Bits, scope: Scope) -> Measure {
  Term { factor, constant } = @value.times(Term { constant: unit })
  counter = scope.source(@name)
  if factor <= 0 {
    fail Mistake("A sum has to grow as {@name} does, and this one doesn't.")
  }

  Measure { counter, sum: Sum { factor, constant } }
}

fn only_one_of(names: [Str]) -> Str {
  match names {
    [] => fail Mistake("A sum needs a field. If there's none, give the number that it comes to.")
    [name] => name
    [first, second, ..] if first == second => fail Mistake("A sum can only use {first} once.")
    [first, second, ..] =>
      fail Mistake("A sum can only have one field, but this has {first} and {second}.")
  }
}

// Where the text has a field's name, with a sign or nothing on each side. A name may have signs and
// numbers in it, so the longest wins.
fn longest_name_in(text: Str, scope: Scope) -> (Size, Size)? {
  // Most names have a letter that the text doesn't, and it's far quicker to see that than to
  // search.
  letters = letters_in(text)
  var longest: (Size, Size)? = none, size = 0
  for field in scope.fields {
    if field.name.size <= size or field.letters & ~letters != 0 { continue }
    from = place_of(field.name, text) else continue
    if not numbers.can_be_a_name(field.name) { continue }
    size = field.name.size
    longest = (from, from + size)
  }

  longest
}

fn place_of(name: Str, text: Str) -> Size? {
  var from: Size = 0
  loop {
    from += try text.bytes[from..].find_bytes(name)
    var before = text[..from].trim_end(), after = text[from + name.size..].trim_start()
    if is_edge(before.next_back()) and is_edge(after.next_char()) { return from }
    from += 1
  }
}

fn is_edge(neighbor: Char?) -> Bool { sign_for(neighbor else return true) is not none }

fn tokens_in(text: Str) -> List<Token> {
  var tokens = List<Token>(), rest = text
  loop {
    (word, later) = unicode.split_prefix_where(rest, c => sign_for(c) is none)
    if not word.is_blank() {
      tokens.push(if numbers.is_numeral(word.trim()) { :number(word) } else { :name(word.trim()) })
    }

    rest = later
    c = rest.next_char() else return tokens
    tokens.push(:sign(sign_for(c) else panic("a word ends at a sign")))
  }
}

// What some of a sum comes to. Unlike the whole, it needn't grow with the field.
data Term { factor: Int = 0, constant: Int = 0 }

fn Term.new(factor: Int, constant: Int) -> Term {
  if max(factor.abs(), constant.abs()) > most_bits { fail too_large() }
  Term { factor, constant }
}

fn Term.plus(self, other: Term) -> Term { Term(@factor + other.factor, @constant + other.constant) }

// The field is only used once, so one of the two has no factor.
fn Term.times(self, other: Term) -> Term {
  Term(@factor * other.constant + @constant * other.factor, @constant * other.constant)
}

// What's between a pair of parentheses, so far: all that has been added up, and the product that's
// to be added next.
data Level { total: Term = Term {}, product: Term = Term { constant: 1 } }

fn Level.value(self) -> Term { @total.plus(@product) }

fn Level.multiply(edit self, term: Term) { @product = @product.times(term) }

// It keeps its own list of the levels that are open, so that parentheses can go to any depth.
fn value_of(tokens: [Token]) -> Term {
  var level = Level {}, outer = List<Level>()
  for i, token in tokens {
    check_order(tokens.get(i - 1), token)
    match token {
      :number(word) => level.multiply(Term(0, numbers.number_in(word) else fail too_large()))
      :name(_) => level.multiply(Term { factor: 1 })
      :sign(:times) => {}
      :sign(:plus) => level = Level { total: level.value() }
      :sign(:minus) => level = Level { total: level.value(), product: Term { constant: -1 } }
      :sign(:open) => outer.push(replace(edit level, Level {}))
      :sign(:close) => {
        inner = level.value()
        level = outer.pop() else fail Mistake("This has a ) with no ( before it.")
        level.multiply(inner)
      }
    }
  }

  if not outer.is_empty() { fail Mistake("This has a ( with no ) after it.") }
  check_order(tokens.last(), :sign(:close))
  level.value()
}

fn check_order(before: Token?, token: Token) {
  follows_a_value = before is some(:number(_) | :name(_) | :sign(:close))
  starts_a_value = token is :number(_) | :name(_) | :sign(:open)
  if follows_a_value != starts_a_value { return }
  if starts_a_value {
    fail Mistake("Put a +, a - or a * between the parts of a sum.")
  }

  for side in [some(token), before] {
    if side is some(:sign(sign)) and sign is :plus | :minus | :times {
      fail Mistake("Put something on each side of the {sign.text}.")
    }
  }

  fail Mistake("Put something between the ( and the ).")
}

fn too_large() -> Mistake {
  Mistake("Use whole numbers that keep each step of the sum within {most_bits.with_commas()}.")
}
