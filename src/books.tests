import tasks
import server/scenarios { Reply }
import ./scene { add_book, add_collector, operator, refusal, with_server }

with scenarios

fn issue(collector: Int, first: Int, last: Int, series: Str = "") -> Reply {
  body = json.object().put("collector_id", collector).put("series", series)
  operator().post("/books", body.put("first_number", first).put("last_number", last).finish())
}

test "no number is in two books of one series" {
  with_server(() => {
    ali = add_collector("Ali").id
    book = issue(ali, 1, 50).int_at("id")
    expect issue(ali, 50, 99).status() == 409
    expect issue(ali, 51, 100).status() == 201
    expect issue(ali, 1, 50, "B").status() == 201
    expect issue(ali, 1, 50, "b").status() == 400

    expect operator().delete("/books/{book}").status() == 204
    statuses = simulate(only: [], () => tasks.map_index(2, i => issue(ali, 1 + i, 40).status()))
    expect statuses.sorted() == [201, 409]
  })
}

test "a book has a range of numbers, and goes to a collector" {
  with_server(() => {
    ali = add_collector("Ali").id
    expect refusal(issue(ali, 2, 1)) == "400 bad_range"
    expect refusal(issue(ali, 1, 1001)) == "400 bad_range"
    expect issue(1, 1, 50).status() == 404  // That's the operator's account.
    expect issue(ali, 1, 1000).status() == 201
  })
}

test "a collector sees only their own books" {
  with_server(() => {
    (ali, rima) = (add_collector("Ali"), add_collector("Rima"))
    book = add_book(ali, 1, 50)
    expect ali.client.get("/books/{book}").status() == 200
    expect rima.client.get("/books/{book}").status() == 404
    expect rima.client.get("/books?collector_id={ali.id}").int_at("items.size") == 0
    expect operator().get("/books?collector_id={ali.id}").int_at("items.size") == 1
  })
}

test "numbers that were returned blank can't be issued again in their series" {
  with_server(() => {
    (ali, rima) = (add_collector("Ali"), add_collector("Rima"))
    book = add_book(ali, 101, 104)
    round = scene.Round { collector: ali, book, home: scene.add_household("Haddad") }
    _ = (round.pay(101, usd: 5), scene.blanks(book, 102, 104))
    expect scene.close(book).status() == 200
    expect issue(rima.id, 102, 104).status() == 409
    expect issue(rima.id, 102, 104, "B").status() == 201
  })
}
