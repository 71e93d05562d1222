import tasks
import server/scenarios
import ./scene { add_book, add_collector, blanks, column, operator, refusal, void, with_server }

with scenarios

test "a number is voided or returned blank once, and only in its own book" {
  with_server(() => {
    ali = add_collector("Ali")
    book = add_book(ali, 101, 105)
    expect void(ali, book, 103).text_at("reason") == "torn"
    expect refusal(void(ali, book, 103)) == "409 already_entered"
    expect refusal(void(ali, book, 100)) == "400 not_in_book"
    expect refusal(blanks(book, 104, 106)) == "400 not_in_book"
    expect refusal(blanks(book, 105, 104)) == "400 bad_range"
    expect refusal(blanks(book, 102, 105)) == "409 already_entered"
    expect blanks(book, 104, 105).status() == 204

    listed = ali.client.get("/books/{book}/stubs")
    expect column(listed, "items", "number") == "103 104 105"
    expect column(listed, "items", "state") == `"voided" "blank" "blank"`
    scene.expect_refused(
      "number_is_entered_once",
      """
        insert into stub (collector_id, book_id, number, state, entered_by)
        values (2, 1, 103, 'blank', 1)
        """,
    )
  })
}

test "a collector can't declare blanks, or write in another's book" {
  with_server(() => {
    (ali, rima) = (add_collector("Ali"), add_collector("Rima"))
    book = add_book(ali, 1, 5)
    range = `{"first_number":1,"last_number":5}`
    expect ali.client.post("/books/{book}/blanks", range).status() == 403
    expect void(rima, book, 1).status() == 404
  })
}

test "a book that has a stub can't be deleted" {
  with_server(() => {
    ali = add_collector("Ali")
    book = add_book(ali, 1, 5)
    _ = void(ali, book, 1)
    expect refusal(operator().delete("/books/{book}")) == "409 has_stubs"
  })
}

test "a book isn't deleted while its first stub is being entered" {
  with_server(() => {
    round = scene.start_round()
    statuses = simulate(only: [], () => tasks.map_index(2, i => {
      if i == 0 { round.pay(1, usd: 5).status() } else { operator().delete("/books/1").status() }
    }))

    outcome = (statuses[0], statuses[1], scene.balance(round.home).json_at("credited_usd"))
    expect outcome == (201, 409, "5.00") or outcome == (404, 204, "0.00")
  })
}

test "the database refuses to enter a number again under another book" {
  with_server(() => {
    ali = add_collector("Ali")
    _ = (add_book(ali, 1, 2), add_book(ali, 3, 4))
    _ = (blanks(1, 1, 2), blanks(2, 3, 4))
    for number in 1..=4 {
      scene.expect_refused(
        "stub_is_in_its_book",
        """
          insert into stub (collector_id, book_id, number, state, entered_by)
          select 2, 3 - book_id, number, 'blank', 1 from stub where number = {number}
          """,
      )
    }
  })
}

test "the operator sees every void that stands, in open and closed books, and a collector their own" {
  with_server(() => {
    (ali, rima, _) = (add_collector("Ali"), add_collector("Rima"), add_collector("Nour"))
    lost = add_book(ali, 1, 3)
    for number in [2, 3, 1] {
      _ = ali.client.post("/books/{lost}/voids", "\{\"number\":{number},\"reason\":\"lost\"}")
    }

    expect scene.close(lost).status() == 200
    _ = operator()
      .post("/books", `{"collector_id":3,"series":"B","first_number":1,"last_number":9}`)
    last = operator().post("/books/2/voids", `{"number":5,"reason":"torn"}`)
    expect blanks(2, 6, 6).status() == 204

    all = operator().get("/voids")
    expect column(all, "items", "number") == "2 3 1 5"
    expect column(all, "items", "reason") == `"lost" "lost" "lost" "torn"`
    shown = operator().get("/books/2/stubs").json_at("items.0")
    own = "[{shown.trim_suffix("}")},\"collector_id\":3,\"series\":\"B\"}]"
    expect rima.client.get("/voids").json_at("items") == own
    expect operator().get("/voids?collector_id={rima.id}").json_at("items") == own
    expect rima.client.get("/voids?collector_id={ali.id}").int_at("items.size") == 0
    expect column(operator().get("/shortages"), "items", "voided") == "3 1 0"

    next = operator().get("/voids?limit=2").text_at("next")
    expect column(operator().get("/voids?after={next}"), "items", "number") == "1 5"

    expect scene.withdraw("/stubs/{last.int_at("id")}").status() == 204
    expect column(operator().get("/voids"), "items", "number") == "2 3 1"
    expect column(operator().get("/shortages"), "items", "voided") == "3 0 0"
  })
}
