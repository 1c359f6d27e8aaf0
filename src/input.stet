// Reads the input file, whose layout README.md describes.
import ./exact
import ./margin { Margin }
import ./network { Amount, DeclaredLink, Link, Network, Route, Survey, Written, read_amount }

const digits_in_a_float = 15

pub data InvalidLine { line: Int, problem: Problem }

pub type Problem =
  | unknown_keyword(Text)
  | malformed_link
  | malformed_route
  | control_character
  | odd_line_ending
  | bad_amount(Text)
  | bad_margin(Text)
  | margin_without_count(Text)
  | repeated_link(Text)
  | repeated_route(first_line: Int)
  | undeclared_link(Text)
  | crossed_twice(Text)

pub fn Problem.message(self) -> Text {
  match self {
    :unknown_keyword(word) => "expected 'link' or 'route', but found '{word}'"
    :malformed_link =>
      "expected 'link NAME COUNT [within MARGIN]', with - for a link that has no count"
    :malformed_route => "expected 'route ORIGIN DESTINATION [guess NUMBER] via LINK...'"
    :control_character => "the line has a control character"
    :odd_line_ending => "lines have to end with LF or CR LF"
    :bad_amount(word) => "expected 0 or a number from 1e-30 to 1e30, but found '{word}'"
    :bad_margin(word) =>
      "expected a margin that's written like a count, or 0% to 100%, but found '{word}'"
    :margin_without_count(name) => "link {name} has no count, so it can't have a margin"
    :repeated_link(name) => "link {name} is declared twice"
    :repeated_route(first_line) => "this origin and destination have a route on line {first_line}"
    :undeclared_link(name) => "link {name} isn't declared (if it has no count, add 'link {name} -')"
    :crossed_twice(name) => "the route crosses counted link {name} twice"
  }
}

type Reader {
  links: List<Link> = [],
  routes: List<Route> = [],
  declared: Map<Text, DeclaredLink> = Map(),
  route_lines: Map<(Text, Text), Int> = Map(),
}

// `default_margin` serves every counted link that has none of its own.
pub fn parse(text: Str, default_margin: Margin = :vehicles(0.0)) -> Survey {
  lines = text.trim_prefix("\u{feff}").lines()
  var reader = Reader {}

  // Links are read first, so that a route can name one that's declared below it.
  for_each_statement(lines, (_, words) => {
    match words[0] {
      "link" => reader.add_link(words[1..], default_margin)
      "route" => {}
      else => fail Problem.unknown_keyword(words[0])
    }
  })

  for_each_statement(lines, (line, words) => {
    if words[0] == "route" { reader.add_route(line, words[1..]) }
  })

  network = Network { links: take reader.links, routes: take reader.routes }
  Survey { network, declared: take reader.declared }
}

// Passes `handle` the number and the words of each line that has more than a comment.
fn for_each_statement(lines: [Str], handle: fn(Int, [Str]) fails Problem) {
  for index, text in lines {
    line = index + 1

    // This covers comments too, or one could swallow what an editor shows as the next line.
    if has_line_ending(text.trim()) { fail InvalidLine { line, problem: :odd_line_ending } }
    var words = text.words().list()
    if words.find_where(word => word.starts_with("#")) is some(comment) { words.truncate(comment) }
    if words.any(word => word.char_list().any(c => c.is_unsafe_to_print())) {
      fail InvalidLine { line, problem: :control_character }
    }

    if words.is_empty() { continue }
    handle(line, words) catch problem { fail InvalidLine { line, problem } }
  }
}

fn has_line_ending(text: Str) -> Bool {
  text.chars.any(c => c is '\n'..='\r' | '\u{85}' | '\u{2028}' | '\u{2029}')
}

fn Reader.add_link(edit self, words: [Str], default_margin: Margin) {
  [name, count, ..] = words else fail Problem.malformed_link
  own_margin: Margin? = match words[2..] {
    [] => none
    ["within", word] => Margin.read(word) else fail Problem.bad_margin(word)
    else => fail Problem.malformed_link
  }

  if @declared.has(name) { fail Problem.repeated_link(name) }
  if count == "-" {
    if own_margin is not none { fail Problem.margin_without_count(name) }
    @declared[name] = :uncounted([])
    return
  }

  @declared[name] = :counted(@links.size)
  amount = parse_amount(count)
  margin = own_margin else default_margin
  @links.push(Link {
    name,
    count: amount,
    margin: margin.for_count(amount),
    written: written_digits(count, amount),
    is_margin_ignored: margin.is_ignored_for(amount),
  })
}

fn written_digits(word: Str, amount: Amount) -> Written {
  if word.size <= digits_in_a_float { return :as_printed }
  units = exact.read_units(word) else return :too_long
  if units == exact.to_units(amount) { :as_printed } else { :longer(units) }
}

fn Reader.add_route(edit self, line: Int, words: [Str]) {
  (route, link_names) = match words {
    [origin, destination, "via", ..] => (Route { origin, destination }, words[3..])
    [origin, destination, "guess", guess, "via", ..] =>
      (Route { origin, destination, guess: parse_amount(guess) }, words[5..])
    else => fail Problem.malformed_route
  }

  first_line = @route_lines.get_or_insert((route.origin, route.destination), line)
  if first_line != line { fail Problem.repeated_route(first_line) }

  for name in link_names {
    edit declared = @declared.get(name) else fail Problem.undeclared_link(name)
    match edit declared {
      :uncounted(passes) => passes.push(@routes.size)
      :counted(position) => {
        edit link = @links[position]
        if link.routes.last() == @routes.size { fail Problem.crossed_twice(name) }
        link.routes.push(@routes.size)
      }
    }
  }

  @routes.push(route)
}

fn parse_amount(word: Str) -> Amount { read_amount(word) else fail Problem.bad_amount(word) }
