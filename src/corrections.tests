import tasks
import server/scenarios { Reply }
import ./scene { Round, balance, bill, column, operator, refusal, set_rate, unpaid, with_server }

with scenarios

const day: Str = "2027-01-05"

// It's 2027-01-08, and January 5 has that rate.
fn start_at(rate: Int) -> Round {
  scene.go_back_to_january_8()
  _ = set_rate(day, rate)
  scene.start_round()
}

fn correct(key: Str = "k", to: Int = 89_500) -> Reply { scene.correct_rate(day, to, key) }

// Returns that field of each receipt, newest first.
fn receipts(field: Str) -> Text { column(operator().get("/receipts"), "items", field) }

fn read_all(paths: [Str]) -> List<Text> { paths.map(path => copy operator().get(path).body) }

fn everything() -> List<Text> {
  read_all(["/rates", "/receipts", "/books/1/stubs", "/unpaid-lines", "/withdrawals"])
}

// Expects a 409 that names that stub, and changes nothing.
fn expect_in_the_way(code: Str, book: Int, number: Int, to: Int = 89_500) {
  before = everything()
  reply = correct("k", to)
  expect refusal(reply) == "409 {code}"
  expect reply.text_at("error").starts_with("Number {number} of book {book} ")
  expect everything() == before
}

test "a corrected receipt pays what it should have, and the old one stays on record" {
  with_server(() => {
    round = start_at(895_000)
    _ = bill(round.home, "2026-12", 1100)
    expect round.pay(7, lbp: 4_475_000, on: day).json_at("credit_usd") == "5.00"
    (old_receipt, old_stub) = (operator().get("/receipts"), operator().get("/books/1/stubs"))

    sami = scene.add_operator("Sami")
    reply = sami.with_header("idempotency-key", "k")
      .post("/rates/{day}/correction", `{"lbp_per_usd":89500,"reason":"One zero too many"}`)
    expect reply.status() == 200
    expect reply.body == `{"day":"2027-01-05","lbp_per_usd":89500,"corrected":1}`
    expect operator().get("/rates").int_at("items.0.lbp_per_usd") == 89_500
    expect operator().get("/receipts").json_at("items")
      == `[{"id":2,"collector_id":2,"book_id":1,"number":7,"household_id":1,"paid_on":"2027-01-05",`
        + `"usd":0.00,"lbp":4475000,"change_lbp":0,"lbp_per_usd":89500,"credit_usd":50.00}]`
    expect column(operator().get("/books/1/stubs"), "items", "entered_by") == "3"
    expect unpaid(round.home) == ""

    trail = operator().get("/withdrawals")
    expect trail.json_at("items.0.entry.receipt") == old_receipt.json_at("items.0")
    expect trail.json_at("items.0.entry.stub") == old_stub.json_at("items.0")
    expect trail.int_at("items.0.entry.receipt.lbp_per_usd") == 895_000
    expect trail.text_at("items.0.reason") == "One zero too many"
    expect trail.int_at("items.0.withdrawn_by") == 3 and trail.int_at("items.size") == 1
    expect refusal(set_rate(day, 90_000)) == "409 rate_in_use"
  })
}

test "a correction takes back spare credit that was too high" {
  with_server(() => {
    round = start_at(8950)
    _ = round.pay(1, lbp: 895_000, on: day)
    expect balance(round.home).json_at("unapplied_usd") == "100.00"
    expect correct().status() == 200 and balance(round.home).json_at("unapplied_usd") == "10.00"
    _ = bill(round.home, "2026-12", 1100)
    expect unpaid(round.home) == "40.00"
  })
}

test "a line that was partly paid can owe more after a correction" {
  with_server(() => {
    round = start_at(85_900)
    _ = (bill(round.home, "2026-12", 1000), round.pay(1, lbp: 447_500, on: day))
    expect unpaid(round.home) == "4.79"
    expect correct().status() == 200 and unpaid(round.home) == "5.00"
  })
}

test "only that day's receipts with pounds or change are replaced, in order and once" {
  with_server(() => {
    round = start_at(98_500)
    _ = set_rate("2027-01-06", 98_500)
    _ = (round.pay(9, usd: 50, on: day, change: 240_000), round.pay(2, 5, 895_000, day))
    _ = (round.pay(3, usd: 20, on: day), round.pay(4, lbp: 895_000, on: "2027-01-06"))
    _ = scene.exchange(round.collector, "x", "usd", 10, 985_000, day)
    expect receipts("credit_usd") == "9.09 20.00 14.09 47.56"
    cash = read_all(["/exchanges", "/shortages", "/accounts/2/statement"])

    expect correct().int_at("corrected") == 2
    expect receipts("credit_usd") == "15.00 47.32 9.09 20.00"
    expect receipts("id") == "6 5 4 3" and receipts("number") == "2 9 4 3"
    expect balance(round.home).json_at("unapplied_usd") == "91.41"
    expect read_all(["/exchanges", "/shortages", "/accounts/2/statement"]) == cash

    after = everything()
    expect correct("again").int_at("corrected") == 0 and everything() == after
    expect operator().get("/withdrawals").int_at("items.size") == 2
  })
}

test "a closed book holds up the whole correction until it's reopened" {
  with_server(() => {
    round = start_at(98_500)
    (book, home) = (scene.add_book(round.collector, 51, 51), scene.add_household("Khoury"))
    _ = round.pay(1, lbp: 895_000, on: day)
    _ = (Round { ..copy round, book, home }.pay(51, lbp: 895_000, on: day), scene.close(book))
    expect_in_the_way("book_closed", book, 51)
    expect receipts("credit_usd") == "9.09 9.09"
    expect correct("same", to: 98_500).int_at("corrected") == 0

    _ = operator().post("/books/{book}/reopen", "")
    expect correct().int_at("corrected") == 2 and scene.close(book).status() == 200
  })
}

test "a closed book with nothing to replace isn't in the way, and the rate still changes" {
  with_server(() => {
    round = start_at(98_500)
    _ = (round.pay(1, usd: 5, on: day), scene.blanks(round.book, 2, 50), scene.close(round.book))
    expect correct().int_at("corrected") == 0
    expect operator().get("/rates").int_at("items.0.lbp_per_usd") == 89_500
  })
}

test "change that would leave no credit holds up a correction" {
  with_server(() => {
    round = start_at(895_000)
    expect round.pay(4, usd: 1, on: day, change: 100_000).json_at("credit_usd") == "0.89"
    expect_in_the_way("too_much_change", round.book, 4)
  })
}

test "a dropped zero in a correction settles nothing unless it's confirmed" {
  with_server(() => {
    round = start_at(98_000)
    _ = (set_rate("2027-01-04", 89_500), bill(round.home, "2026-12", 1100))
    expect round.pay(1, lbp: 895_000, on: day).json_at("credit_usd") == "9.13"
    before = everything()
    for confirm in [none, some(true)] {
      expect refusal(set_rate(day, 8950, confirm)) == "409 rate_in_use"
    }

    expect refusal(correct("slip", to: 8950)) == "409 rate_jump"
    expect unpaid(round.home) == "0.87 40.00" and everything() == before

    expect correct("right").status() == 200 and unpaid(round.home) == "40.00"
    expect scene.correct_rate(day, 8950, "sure", confirm: true).status() == 200
    expect unpaid(round.home) == ""
    for confirm in [none, some(true)] {
      expect refusal(scene.correct_rate(day, 89_500, "back", confirm)) == "409 line_settled"
    }
  })
}

test "a jump is refused before a closed book or too much change is" {
  with_server(() => {
    round = start_at(895_000)
    _ = (set_rate("2027-01-04", 895_000), round.pay(1, usd: 1, on: day, change: 100_000))
    expect refusal(correct()) == "409 rate_jump"
    _ = (scene.blanks(round.book, 2, 50), scene.close(round.book))
    expect refusal(correct()) == "409 rate_jump"
    expect refusal(scene.correct_rate(day, 89_500, "k", confirm: true)) == "409 book_closed"
  })
}

test "a correction takes an operator, a key, a reason, a rate and a day that has one" {
  with_server(() => {
    round = start_at(895_000)
    _ = round.pay(1, lbp: 895_000, on: day)
    before = everything()
    (path, body) = ("/rates/{day}/correction", `{"lbp_per_usd":89500,"reason":"x"}`)
    expect round.collector.client.with_header("idempotency-key", "k").post(path, body).status()
      == 403
    expect operator().post(path, body).status() == 400
    bad_bodies = [
      `{"lbp_per_usd":89500}`,
      `{"reason":"x"}`,
      `{"lbp_per_usd":0,"reason":"x"}`,
      `{"lbp_per_usd":89500,"reason":" "}`,
      `{"lbp_per_usd":89500,"reason":"a\u0000"}`,
    ]
    for bad in bad_bodies {
      expect operator().with_header("idempotency-key", "k").post(path, bad).status() == 400
    }

    expect refusal(scene.correct_rate("2027-01-04", 89_500, "k")) == "409 no_rate"
    expect everything() == before
  })
}

test "a correction that would reopen a settled line waits for its stub to be withdrawn" {
  with_server(() => {
    round = start_at(8950)
    other = Round { ..copy round, home: scene.add_household("Khoury") }
    _ = (bill(round.home, "2026-12", 1100), bill(other.home, "2026-12", 1000))
    _ = (other.pay(1, lbp: 895_000, on: day), round.pay(2, lbp: 895_000, on: day))
    expect_in_the_way("line_settled", round.book, 2)

    expect scene.withdraw("/stubs/2").status() == 204 and correct().int_at("corrected") == 1
    _ = round.pay(2, lbp: 895_000, on: day)
    expect unpaid(round.home) == "40.00" and unpaid(other.home) == ""
  })
}

test "a lower credit is refused when it leaves a settled line a cent short, and not before" {
  with_server(() => {
    round = start_at(98_500)
    _ = bill(round.home, "2026-12", 1100)
    _ = round.pay(1, usd: 50, on: day, change: 240_000)  // It falls from 47.56 to 47.32.
    _ = round.pay(2, usd: 2.67, on: "2027-01-06")
    expect_in_the_way("line_settled", round.book, 1)

    _ = round.pay(3, usd: 0.01, on: "2027-01-07")
    expect correct().int_at("corrected") == 1 and unpaid(round.home) == ""
    expect balance(round.home).json_at("unapplied_usd") == "0.00"
  })
}

test "a settled line is covered ahead of an older one that a withdrawal reopened" {
  with_server(() => {
    round = start_at(98_500)
    _ = (bill(round.home, "2026-11", 1000), bill(round.home, "2026-12", 1000))
    _ = (round.pay(1, usd: 10, on: day), round.pay(2, lbp: 985_000, on: day))
    _ = scene.withdraw("/stubs/1")
    for (rate, credit, left) in [(89_500, "11.01", "8.99"), (95_000, "10.37", "9.63")] {
      expect correct("{rate}", to: rate).int_at("corrected") == 1
      expect receipts("credit_usd") == credit and unpaid(round.home) == left
      expect column(operator().get("/unpaid-lines"), "items", "month") == `"2026-11"`
    }

    expect_in_the_way("line_settled", round.book, 2, to: 98_600)  // That would credit 9.99.
  })
}

test "what the settled lines don't need goes to the oldest, and no other receipt's payment moves" {
  with_server(() => {
    round = start_at(98_500)
    _ = (bill(round.home, "2026-11", 1000), bill(round.home, "2026-12", 1100))
    _ = (round.pay(1, usd: 10, on: day), round.pay(2, lbp: 1_477_500, on: day))
    _ = (round.pay(3, usd: 20, on: day), scene.withdraw("/stubs/1"))
    expect unpaid(round.home) == "10.00 15.00"

    expect correct("lower", to: 147_750).status() == 200 and unpaid(round.home) == "10.00 20.00"
    expect correct("back", to: 98_500).status() == 200 and unpaid(round.home) == "5.00 20.00"
    expect_in_the_way("line_settled", round.book, 2, to: 150_000)
  })
}

test "a replaced receipt is spent after its day's others, and before a later day's" {
  with_server(() => {
    round = start_at(98_500)
    _ = (bill(round.home, "2026-12", 1000), round.pay(1, lbp: 985_000, on: day))
    _ = (round.pay(2, usd: 4, on: day), round.pay(3, usd: 20, on: "2027-01-06"))
    expect correct().int_at("corrected") == 1
    left = [2, 4, 3].map(id => operator().get("/receipts/{id}").json_at("unapplied_usd"))
    expect left.join(" ") == "0.00 5.01 20.00"
  })
}

test "a late retry doesn't undo a later correction, however old the day" {
  with_server(() => {
    _ = start_at(98_500).pay(1, lbp: 895_000, on: day)
    scenarios.move_clock(400 * 24h)
    first = correct("first", to: 8950)
    expect first.int_at("corrected") == 1 and correct("second").int_at("corrected") == 1
    expect correct("first", to: 8950).body == first.body and receipts("credit_usd") == "10.00"
  })
}

test "a receipt that's entered during a correction ends up at the corrected rate" {
  with_server(() => {
    round = start_at(98_500)
    _ = (bill(round.home, "2026-12", 1100), round.pay(1, lbp: 895_000, on: day))
    replies = simulate(only: [], () => tasks.map_index(2, i => {
      if i == 0 { correct() } else { round.pay(2, lbp: 895_000, on: day) }
    }))

    came_first = replies[1].int_at("lbp_per_usd") == 98_500
    expect replies[0].int_at("corrected") == if came_first { 2 } else { 1 }
    expect receipts("lbp_per_usd") == "89500 89500" and unpaid(round.home) == "30.00"
  })
}

test "two corrections at once replace a receipt once" {
  with_server(() => {
    _ = start_at(98_500).pay(1, lbp: 895_000, on: day)
    replies = simulate(only: [], () => tasks.map_index(2, i => correct("{i}")))
    expect replies.map(reply => reply.int_at("corrected")).sorted() == [0, 1]
    expect operator().get("/withdrawals").int_at("items.size") == 1
  })
}

test "a line that's settled as a correction arrives stays settled" {
  with_server(() => {
    round = start_at(8950)
    _ = (round.pay(1, lbp: 895_000, on: day), scene.set_tariff("2026-12"))
    replies = simulate(only: [], () => tasks.map_index(2, i => {
      if i == 0 { return correct() }
      operator().post("/households/1/bills", `{"month":"2026-12","meter_end":1100}`)
    }))

    outcome = (replies[0].status(), column(replies[1], "lines", "unpaid_usd"), unpaid(round.home))
    expect outcome == (409, "0.00 0.00", "") or outcome == (200, "0.00 40.00", "40.00")
  })
}

test "a book that closes as a correction arrives is whole, and at the rate that's shown" {
  with_server(() => {
    round = start_at(98_500)
    _ = (round.pay(1, lbp: 895_000, on: day), scene.blanks(round.book, 2, 50))
    statuses = simulate(only: [], () => tasks.map_index(2, i => {
      if i == 0 { correct().status() } else { scene.close(round.book).status() }
    }))

    rate = operator().get("/rates").json_at("items.0.lbp_per_usd")
    expect (statuses, rate) == ([200, 200], "89500") or (statuses, rate) == ([409, 200], "98500")
    expect receipts("lbp_per_usd") == rate
  })
}

test "whatever fails, a correction is made whole or not at all, and a retry makes it once" {
  set_time_limit(5m)
  with_server(() => {
    round = start_at(98_500)
    _ = (bill(round.home, "2026-12", 1000), round.pay(1, lbp: 447_500, on: day))
    _ = simulate(() => correct())

    expect correct().int_at("corrected") == 1 and unpaid(round.home) == "5.00"
    expect operator().get("/withdrawals").int_at("items.size") == 1
  })
}

test "another receipt's payment isn't moved to cover a settled line, but spare credit is" {
  with_server(() => {
    round = start_at(89_500)
    _ = bill(round.home, "2026-12", 1100)
    _ = (round.pay(1, lbp: 895_000, on: day), round.pay(2, usd: 20, on: day))
    expect_in_the_way("line_settled", round.book, 1, to: 93_000)
    expect unpaid(round.home) == "20.00"

    _ = round.pay(3, usd: 20.38, on: day)
    expect correct(to: 93_000).status() == 200 and unpaid(round.home) == ""
    expect balance(round.home).json_at("unapplied_usd") == "0.00"
  })
}

test "of the settled lines that would reopen, the first is reported, by its last payer" {
  with_server(() => {
    round = start_at(89_500)
    other = Round { ..copy round, home: scene.add_household("Khoury") }
    _ = (bill(round.home, "2026-12", 1000), bill(other.home, "2026-12", 1000))
    _ = other.pay(1, lbp: 895_000, on: day)
    _ = (round.pay(3, lbp: 447_500, on: day), round.pay(2, lbp: 447_500, on: day))
    _ = other.pay(4, lbp: 1000, on: day)
    expect_in_the_way("line_settled", round.book, 2, to: 93_000)
  })
}

test "of a closed book and too much change, the earlier receipt's is reported" {
  with_server(() => {
    round = start_at(895_000)
    closed = Round { ..copy round, book: scene.add_book(round.collector, 51, 51) }
    _ = round.pay(1, usd: 1, on: day, change: 100_000)
    _ = (closed.pay(51, usd: 1, on: day, change: 100_000), scene.close(closed.book))
    _ = round.pay(2, usd: 1, on: day, change: 100_000)
    expect_in_the_way("too_much_change", round.book, 1)
    _ = scene.withdraw("/stubs/1")
    expect_in_the_way("book_closed", closed.book, 51)
  })
}
