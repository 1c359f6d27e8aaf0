import ./drawn { survey_without_guesses }
import ./estimate { fitted_flows, solve }
import ./fit
import ./network { Link }
import ./samples { LinkCount, network_from }

// ---- The level itself ----

fn level_for(text: Str) -> Level { level_of(network_from(text)) }

test "the counts' decimal digits are added up and divided" {
  text = "link a 0.1 within 5%\nlink b 0.2\nroute A B via a b\nroute A C via b"
  expect level_for(text) == 0.1
}

test "a level can be below the smallest guess, and its counts can add up to more than the largest" {
  routes = "route A B via a b\nroute A C via a b"
  expect level_for("link a 1e-30 within 5%\nlink b 1e-30\n{routes}") == 5e-31
  expect level_for("link a 1e30 within 5%\nlink b 1e30\n{routes}") == 5e29
}

test "there's a level even if no open route crosses a counted link" {
  routes = each("", "route A B via", "route A B guess 0 via a", "route A B via a shut")
  expect level_for("link a 3 within 5\nlink shut 0\n{routes}") == 1.0
}

test "a margin on any link brings in the level, unless that link counted 0" {
  road = "link a 40\nroute A B via a\n"
  expect level_for(road + "link spur 3 within 5") == 40.0
  expect level_for(road + "link shut 0 within 5") == 1.0
}

// ---- Fits that start from it ----

type UnitPower = Int where -8 <= it <= 8

// This moves the decimal point, so that counts which were exactly true stay so.
fn shifted(number: F64, power: Int) -> F64 {
  "{number}e{3 * power}".to_float() else panic("the number is printed without an exponent")
}

// Multiplies every count and margin by this power of 1,000.
fn in_unit(take network: Network, power: Int) -> Network {
  for edit link in network.links {
    link = Link { ..link, count: shifted(link.count, power), margin: shifted(link.margin, power) }
  }

  network
}

test "with margins and no guesses, the unit doesn't matter" (
  seed: u64,
  link_count: LinkCount,
  exact_links: u16,
  power: UnitPower,
) {
  network = survey_without_guesses(seed, link_count, exact_links)
  largest = network.links.map(link => F64(link.count)).max() else 0.0
  match (solve(network).verdict, solve(in_unit(network, power)).verdict) {
    (:fitted(flows), :fitted(others))
      | (:unfinished(flows, _), :unfinished(others, _)) => for route, flow in flows {
        expect (others[route] / 1000.0.powi(power) - flow).abs() <= min(1e-7 * largest, 1e-4 * flow)
      }
    else => panic("these counts can be true, and the unit shouldn't change the verdict")
  }
}

// The counts are all that such a fit was told, so nothing could justify leaning to one side.
test "with no guesses, margins never put every load under its count, or every load over" (
  seed: u64,
  link_count: LinkCount,
  power: UnitPower,
) {
  network = in_unit(survey_without_guesses(seed, link_count, 0), power)
  flows = fitted_flows(network)
  shares = network.links.map(link => fit.load(link, flows) / link.count)
  expect shares.any(share => share >= 1.0 - 1e-7) and shares.any(share => share <= 1.0 + 1e-7)
}
