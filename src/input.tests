import ./network { Amount, DeclaredLink, Link, Network, Route, Survey }

test "reads links and routes in any order, with comments, CR LF and a byte-order mark" {
  Survey { network, declared } = parse(
    "\u{feff}# A survey\r\nroute A B guess 2.5 via main lane#2 lane#2 # A loop\r\n\r\n"
      + "link lane#2 -\nlink\tmain  1e2\nroute B A via main\nroute A A via"
  )
  expect declared == Map.of_pairs([("lane#2", :uncounted([0, 0])), ("main", :counted(0))])
  expect network.links == [Link { name: "main", count: 100.0, routes: [0, 1] }]
  expect network.routes == [
    Route { origin: "A", destination: "B", guess: 2.5 },
    Route { origin: "B", destination: "A" },
    Route { origin: "A", destination: "A" },
  ]
}

expect parse("") == Survey { network: Network { links: [], routes: [] }, declared: Map() }

// A link has no count, and a route no guess, if the number is none.
data Trip { guess: Amount?, crosses: [Bool; 4] }

test "a network reads back the same, whatever the order of its links and routes" (
  counts: [Amount?; 4],
  trips: [Trip; 5],
  links_first: Bool,
) {
  var link_text = "", route_text = "", links = List<Link>(), routes = List<Route>()
  var declared = Map<Text, DeclaredLink>()
  for at, count in counts {
    link_text.add("link l{at} {if count is some(number) { "{number}" } else { "-" }}\n")
    crossing = List.filled_by(5, route => Size(route)).filter(route => trips[route].crosses[at])
    declared["l{at}"] = if count is none { :uncounted(crossing) } else { :counted(links.size) }
    if count is some(number) {
      links.push(Link { name: "l{at}", count: number, routes: crossing })
    }
  }

  for route, trip in trips {
    route_text.add("route o{route % 2} d{route / 2}")
    if trip.guess is some(guess) { route_text.add(" guess {guess}") }
    route_text.add(" via")
    for at, is_crossed in reverse trip.crosses {
      if is_crossed { route_text.add(" l{at}") }
    }

    route_text.add("\n")
    routes.push(Route { origin: "o{route % 2}", destination: "d{route / 2}", guess: trip.guess })
  }

  text = if links_first { link_text + route_text } else { route_text + link_text }
  survey = parse(text)
  expect survey == Survey { network: Network { links, routes }, declared }
  expect survey.declared.keys() == declared.keys()
}

fn refusal(text: Str) -> (Int, Problem)? {
  _ = parse(text) catch e { return (e.line, e.problem) }
  none
}

test "a mistake is refused with its line" {
  expect refusal("\nroad a 1") == (2, :unknown_keyword("road"))
  expect refusal(each("link", "link a", "link a 1 2")) == (1, :malformed_link)
  expect refusal(each("route A B", "route A B a", "route A B guess via")) == (1, :malformed_route)
  expect refusal("link a\u{1b} 1") == (1, :control_character)
  expect refusal("link a -\nlink a 1") == (2, :repeated_link("a"))
  expect refusal("route A B via\nroute A B via") == (2, :repeated_route(1))
  expect refusal("link a 1\nroute A B via A") == (2, :undeclared_link("A"))
  expect refusal("link a 1\nlink b 1\nroute A B via a b a") == (3, :crossed_twice("a"))
}

// These are all of Unicode's line endings. A file may be refused, but never read as something else.
test "no line is lost, however the one before it ends" {
  ending = each("\n", "\r\n", "\r", "\u{b}", "\u{c}", "\u{85}", "\u{2028}", "\u{2029}")
  first = each("", "link a 5", "route A B via c") + each("", " #", " # a note")
  second = each("link b 7", "route A C via c")
  found = parse("link c 1\n{first}{ending}{second}") catch e {
    expect e.line == 2 and not ending.ends_with("\n")
    return
  }

  expect found == parse("link c 1\n{first}\n{second}")
}

test "a count or a guess has to be a number in range" {
  word = each("-1", "nan", "inf", "1,5", "1e31", "1e-31", "1e999", "1e-999", "-1E-999")
  expect refusal("link a {word}") == (1, :bad_amount(word))
  expect refusal("route A B guess {word} via") == (1, :bad_amount(word))
}

test "the ends of the range are accepted, and zero has no sign" {
  expect parse_amount("1e-30") == 1e-30 and parse_amount("1e30") == 1e30
  expect parse_amount(each("0", "-0", "0.00", "0e15")).bits() == 0
}

test "a count keeps the digits that a float can't hold" {
  text = "link a 9007199254740993\nlink b 0.1{"0".repeat(398)}1\nlink c 0.{"1".repeat(401)}"
  links = parse(text).network.links
  expect links[0].exact_count() == exact.to_units(9007199254740992.0).add(exact.to_units(1.0))
  expect links[1].exact_count() == exact.to_units(0.1).add_int(1)
  expect links[2].exact_count() is none
}

test "damaged input is read or refused, and never panics" (position: u16, new_byte: u8?) {
  var bytes = copy "link a 1.5\nlink b -\nroute A B guess 2 via a b # note\n".bytes
  index = Int(position) % bytes.size
  if new_byte is some(byte) { bytes[index] = byte } else { bytes.truncate(index) }
  if refusal(bytes.utf8_lossy()) is some((line, _)) { expect 1 <= line <= 4 }
}

test "a link's own margin comes before the default, and a count of 0 has none" {
  text = "link a 200\nlink b 200 within 20\nlink c 200 within 7.5%\nlink d 200 within 0\n"
    + "link e 200 within 0%\nlink f 0 within 3\nlink g 0\nlink h -"
  expect parse(text).network.links.map(link => F64(link.margin))
    == [0.0, 20.0, 15.0, 0.0, 0.0, 0.0, 0.0]
  expect parse(text, each(Margin.vehicles(8.0), Margin.percent(4.0))).network.links
      .map(link => F64(link.margin))
    == [8.0, 20.0, 15.0, 0.0, 0.0, 0.0, 0.0]
}

test "a bad margin is refused, and so is any on a link with no count" {
  word =
    each("-1", "-1%", "100.1%", "%", "5%%", "nan", "nan%", "inf", "1e31", "1e-999", "1e-999%", "-")
  expect refusal("link a {each(0, 5)} within {word}") == (1, :bad_margin(word))
  expect refusal("link a - within {each("0", "5", "5%")}") == (1, :margin_without_count("a"))
  expect refusal("link a 5 {each("within", "within 5 %", "about 5")}") == (1, :malformed_link)
}
