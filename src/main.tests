// These tests find every route by themselves, including any that are added later.
import server/access_test { Customer }
import server/request_search
import server/scenarios
import server/test_db
import server/two_worlds
import ./scene { Round, operator, with_server }

with scenarios

fn set_up_collector(name: Str) -> Customer {
  collector = scene.add_collector(name)
  first = collector.id * 100
  book = scene.add_book(collector, first, first + 9)
  round = Round { collector, book, home: scene.add_household("Haddad") }
  _ = (scene.set_rate("2027-03-01", 90_000), scene.bill(round.home, "2027-02", 1100))
  replaced = `{"month":"2027-03","meter_end":30,`
    + `"meter_change":{"old_meter_end":1150,"new_meter_start":10}}`
  _ = (scene.set_tariff("2027-03"), operator().post("/households/{round.home}/bills", replaced))
  _ = scene.withdraw_bill(round.home, "2027-03", "{name}-bill")
  _ = operator().post("/households/{round.home}/bills", replaced)
  _ = (round.pay(first, usd: 5, lbp: 900_000), round.pay(first + 1, usd: 1))
  mistyped_on = "2027-02-{10 + collector.id}"
  _ = scene.set_rate(mistyped_on, 98_000, confirm: true)
  _ = round.pay(first + 3, lbp: 89_000, on: mistyped_on)
  expect scene.correct_rate(mistyped_on, 89_000, "{name}-rate", confirm: true).int_at("corrected")
    == 1
  _ = (scene.void(collector, book, first + 2), scene.blanks(book, first + 8, first + 9))
  _ = scene.void(collector, book, first + 4)
  _ = scene.hand_in(collector, name, usd: 5)
  _ = scene.hand_in(collector, "{name}-again", lbp: 1000, on: "2027-02-28")
  _ = scene.exchange(collector, "{name}-buys", "lbp", 2, 180_000)
  _ = scene.exchange(collector, "{name}-sells", "usd", 1, 90_000)
  _ = scene.write_off(collector, "{name}-lost", usd: 0.01)
  _ = scene.write_off(collector, "{name}-lost-again", lbp: 1000)

  (spare, finished) = (
    scene.add_book(collector, first + 10, first + 10),
    scene.add_book(collector, first + 11, first + 11),
  )
  _ = (
    operator().delete("/books/{spare}"),
    scene.blanks(finished, first + 11, first + 11),
    scene.close(finished),
  )
  _ = scene.add_book(collector, first + 12, first + 12)
  lists = [
    "/books",
    "/books/{book}/stubs",
    "/missing-stubs",
    "/voids",
    "/receipts",
    "/handovers",
    "/exchanges",
    "/write-offs",
    "/accounts/{collector.id}/statement",
  ]
  for list in lists {
    next = collector.client.get("{list}?limit=1").text_at("next")
    expect collector.client.get("{list}?after={next}").int_at("items.size") > 0
  }

  Customer {
    people: [collector.client],
    staff: [operator()],
    staff_only: [
      "/accounts/* except /accounts/:id/statement",
      "PUT POST /rates/*",
      "PUT /tariffs/*",
      "POST PATCH DELETE /households/*",
      "POST DELETE /books/* except /books/:id/receipts /books/:id/voids",
      "POST /handovers/*",
      "POST /exchanges/*",
      "POST /write-offs/*",
      "/stubs/*",
      "/withdrawals",
    ],
    never_changes: [
      ([collector.client], "select * from handover"),
      ([collector.client], "select * from exchange"),
      ([collector.client], "select * from write_off"),
      ([collector.client], "select * from rate"),
      ([collector.client], "select * from book"),
      ([collector.client], "select id, amount_usd from line"),
    ],
  }
}

test "each route keeps collectors apart, and away from the operator's work" {
  set_time_limit(10m)
  access_test.run(
    with_server,
    set_up_collector,
    [
      :shared("/rates"),
      :shared("/tariffs"),
      :shared("GET /households/*"),
      :shared("/unpaid-lines"),
      :shared_input("POST /books/:id/receipts", "household_id"),
    ],
    read_rows: test_db.rows,
  )
}

// These only work once, so the test above can't repeat them as a collector.
test "a collector can't issue, delete, finish or close a book, even their own" {
  with_server(() => {
    Round { collector, book, .. } = scene.start_round()
    books = operator().get("/books").body
    new_book = `{"collector_id":2,"first_number":51,"last_number":60}`
    expect collector.client.post("/books", new_book).status() == 403
    expect collector.client.delete("/books/{book}").status() == 403
    range = `{"first_number":1,"last_number":50}`
    expect collector.client.post("/books/{book}/blanks", range).status() == 403
    expect scene.blanks(book, 1, 50).status() == 204
    expect collector.client.post("/books/{book}/close", "").status() == 403
    expect operator().get("/books").body == books
  })
}

// A household's balance is open to every collector, so it's credited the same in both worlds.
test "no reply tells a collector about another's stubs or cash" {
  set_time_limit(5m)
  two_worlds.run(with_server, worlds => {
    (round, rima) = (scene.start_round(), scene.add_collector("Rima"))
    _ = scene.void(rima, scene.add_book(rima, 51, 100), 51)
    _ = (scene.set_rate("2027-03-01", 90_000), scene.bill(round.home, "2027-02", 1100))
    _ = worlds.secretly_either(
      owner: round.collector.client,
      outsiders: [rima.client, scenarios.anonymous()],
      () => {
        _ = (
          scene.void(round.collector, round.book, 2),
          scene.hand_in(round.collector, "k", usd: 10),
        )
        _ = scene.exchange(round.collector, "x", "usd", 1, 90_000)
        expect scene.write_off(round.collector, "w", lbp: 1000).status() == 201
        round.pay(1, usd: 11, change: 90_000)
      },
      () => {
        _ = (scene.blanks(round.book, 9, 9), scene.hand_in(round.collector, "k", lbp: 5000))
        _ = scene.exchange(round.collector, "x", "lbp", 2, 180_000)
        expect scene.write_off(round.collector, "w", usd: 1).status() == 201
        round.pay(3, lbp: 900_000)
      },
    )
  })
}

test "no generated request breaks a rule or gets a 500" (seed: request_search.Seed) {
  set_time_limit(10m)
  request_search.run(with_server, seed, set_up_collector, requests: 250)
}
