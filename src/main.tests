// These tests find every route by themselves, including any that are added later.
import server/access_test { Customer }
import server/request_search
import server/scenarios
import server/test_db
import ./scene { Round, operator, with_server }

with scenarios

fn set_up_collector(name: Str) -> Customer {
  collector = scene.add_collector(name)
  first = collector.id * 100
  book = scene.add_book(collector, first, first + 9)
  round = Round { collector, book, home: scene.add_household("Haddad") }
  _ = (scene.set_rate("2027-03-01", 90_000), scene.bill(round.home, "2027-02", 1100))
  _ = (round.pay(first, usd: 5, lbp: 900_000), round.pay(first + 1, usd: 1))
  _ = (scene.void(collector, book, first + 2), scene.blanks(book, first + 8, first + 9))
  _ = scene.hand_in(collector, name, usd: 5)
  _ = scene.hand_in(collector, "{name}-again", lbp: 1000)

  (spare, finished) = (
    scene.add_book(collector, first + 10, first + 10),
    scene.add_book(collector, first + 11, first + 11),
  )
  _ = (
    operator().delete("/books/{spare}"),
    scene.blanks(finished, first + 11, first + 11),
    scene.close(finished),
  )
  _ = scene.add_book(collector, first + 12, first + 12)
  for list in ["/books", "/books/{book}/stubs", "/missing-stubs", "/receipts", "/handovers"] {
    next = collector.client.get("{list}?limit=1").text_at("next")
    expect collector.client.get("{list}?after={next}").int_at("items.size") > 0
  }

  Customer {
    people: [collector.client],
    staff: [operator()],
    staff_only: [
      "/accounts/*",
      "PUT /rates/*",
      "PUT /tariffs/*",
      "POST PATCH DELETE /households/*",
      "POST DELETE /books/* except /books/:id/receipts /books/:id/voids",
      "POST /handovers/*",
      "/stubs/*",
      "/withdrawals",
    ],
    never_changes: [
      ([collector.client], "select * from handover"),
      ([collector.client], "select * from rate"),
      ([collector.client], "select * from book"),
      ([collector.client], "select id, amount_usd from line"),
    ],
  }
}

test "each route keeps collectors apart, and away from the operator's work" {
  set_time_limit(10m)
  access_test.run(
    with_server,
    set_up_collector,
    [
      :shared("/rates"),
      :shared("/tariffs"),
      :shared("GET /households/*"),
      :shared("/unpaid-lines"),
      :shared_input("POST /books/:id/receipts", "household_id"),
    ],
    read_rows: test_db.rows,
  )
}

test "no generated request breaks a rule or gets a 500" (seed: request_search.Seed) {
  set_time_limit(10m)
  request_search.run(with_server, seed, set_up_collector, requests: 250)
}
