import json { Json }
import tasks
import server/scenarios
import ./scene { add_collector, column, operator, refusal, with_server }

with scenarios

test "the operator sets and corrects a day's rate, and collectors read it" {
  with_server(() => {
    ali = add_collector("Ali").client
    expect ali.put("/rates/2027-03-01", `{"lbp_per_usd":1}`).status() == 403
    expect scene.set_rate("2027-03-01", 8950).status() == 200
    expect scene.set_rate("2027-03-01", 89_500).status() == 200
    expect ali.get("/rates").json_at("items") == `[{"day":"2027-03-01","lbp_per_usd":89500}]`
  })
}

test "a rate is positive, and for a real day" {
  with_server(() => {
    expect scene.set_rate("2027-03-01", 0).status() == 400
    expect scene.set_rate("2027-02-30", 89_500).status() == 404
  })
}

test "a rate more than 10% from another day's is refused, unless it's confirmed or unchanged" {
  with_server(() => {
    expect scene.set_rate("2027-01-04", 89_500).status() == 200
    day = "2027-01-05"
    for slip in [8950, 80_549, 98_451] {
      expect refusal(scene.set_rate(day, slip)) == "409 rate_jump"
      expect column(operator().get("/rates"), "items", "day") == `"2027-01-04"`
    }

    for rate in [80_550, 98_450] { expect scene.set_rate(day, rate).status() == 200 }
    expect refusal(scene.set_rate(day, 120_000, confirm: false)) == "409 rate_jump"
    expect scene.set_rate(day, 120_000, confirm: true).status() == 200
    expect scene.set_rate(day, 120_000).status() == 200
  })
}

test "a rate is held to the nearest day's, and on a tie to the earlier one's" {
  with_server(() => {
    _ = (scene.set_rate("2027-01-03", 89_500), scene.set_rate("2027-01-07", 120_000, confirm: true))
    tied = scene.set_rate("2027-01-05", 120_000)
    expect refusal(tied) == "409 rate_jump"
    expect tied.text_at("error").contains("89500, the rate for 2027-01-03")
    expect scene.set_rate("2027-01-06", 120_000).status() == 200
  })
}

// These are on both sides of 10% from 89,500 and from each other, with a zero dropped and added.
const typed_rates: List<Int> = [8950, 80_549, 80_550, 89_500, 98_450, 98_451, 108_295, 895_000]

type Offset = Int where 0 <= it <= 6
type Typed = Int where 0 <= it <= 7
data Entry { offset: Offset, typed: Typed, is_correction: Bool, confirm: Bool? }
type Entries = List<Entry> where it.size <= 25

// The week runs into a new year.
const week: List<Text> = [
  "2026-12-29", "2026-12-30", "2026-12-31", "2027-01-01", "2027-01-02", "2027-01-03", "2027-01-04",
]

// Looks a day back, a day ahead, two days back and so on.
fn nearest_known(known: Map<Int, Int>, offset: Int) -> (Int, Int)? {
  for away in 1..week.size {
    for other in [offset - away, offset + away] {
      if known.get(other) is some(rate) { return (other, rate) }
    }
  }

  none
}

fn send(entry: Entry, key: Str, edit known: Map<Int, Int>) {
  Entry { offset, typed, is_correction, confirm } = entry
  (day, rate) = (week[offset], typed_rates[typed])
  reply = if is_correction {
    scene.correct_rate(day, rate, key, confirm)
  } else {
    scene.set_rate(day, rate, confirm)
  }

  is_checked = confirm != true and known.get(offset) != rate
  if is_correction and not known.has(offset) {
    expect refusal(reply) == "409 no_rate"
  } else if is_checked
      and nearest_known(known, offset) is some((other, usual))
      and not (usual * 90 <= rate * 100 <= usual * 110) {
    expect refusal(reply) == "409 rate_jump"
    expect reply.text_at("error").contains("{usual}, the rate for {week[other]}")
  } else {
    expect reply.status() == 200
    known[offset] = rate
  }
}

data Shown is Json { day: Text, lbp_per_usd: Int }

test "however rates are set and corrected, only a confirmed one jumps" (entries: Entries) {
  set_time_limit(2m)
  with_server(() => {
    var known = Map<Int, Int>()
    for i, entry in entries {
      send(entry, "{i}", edit known)
      newest_first = known.keys().sorted().reversed()
      shown = newest_first.map(at => Shown { day: week[at], lbp_per_usd: known.get(at) else 0 })
      expect operator().get("/rates").json_at("items") == json.encode(shown)
    }
  })
}

test "of two rates that are far apart and arrive together, only one is set" {
  with_server(() => {
    statuses = simulate(only: [], () => tasks.map_index(2, i => {
      scene.set_rate(week[i], if i == 0 { 8950 } else { 89_500 }).status()
    }))

    expect statuses.sorted() == [200, 409] and operator().get("/rates").int_at("items.size") == 1
  })
}

test "the nearest day's rate counts even if that day is months ahead" {
  with_server(() => {
    scene.go_back_to_january_8()
    _ = scene.set_rate("2027-06-01", 89_500)
    slip = scene.set_rate("2027-01-05", 8950)
    expect refusal(slip) == "409 rate_jump"
    expect slip.text_at("error").contains("89500, the rate for 2027-06-01")
    expect scene.set_rate("2027-01-05", 89_500).status() == 200
  })
}
