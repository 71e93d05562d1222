import server/scenarios
import ./scene { add_book, add_collector, blanks, close, operator, refusal, void, with_server }

with scenarios

test "a book closes only when no stub is missing" {
  with_server(() => {
    ali = add_collector("Ali")
    book = add_book(ali, 101, 105)
    expect operator().get("/missing-stubs").json_at("items.0.missing") == "[101,102,103,104,105]"

    _ = (void(ali, book, 101), void(ali, book, 103))
    report = operator().get("/missing-stubs")
    expect report.int_at("items.0.collector_id") == ali.id
    expect report.json_at("items.0.missing") == "[102,104,105]"
    expect report.json_at("items.0.skipped") == "[102]"
    expect close(book).text_at("error") == "Stubs are missing: 3 in all, starting at number 102."

    _ = (void(ali, book, 102), blanks(book, 104, 104))
    expect operator().get("/missing-stubs").json_at("items.0.missing") == "[105]"
    expect refusal(close(book)) == "409 missing_stubs"

    _ = blanks(book, 105, 105)
    expect operator().get("/missing-stubs").int_at("items.size") == 0
    expect ali.client.post("/books/{book}/close", "").status() == 403
    expect close(book).text_at("closed_at").starts_with("2027-03-01")
    expect refusal(close(book)) == "409 book_closed"
    expect refusal(void(ali, book, 105)) == "409 book_closed"

    expect not operator().post("/books/{book}/reopen", "").contains("closed_at")
    expect close(book).status() == 200
  })
}

test "the database refuses a closed book with a missing stub, whoever writes it" {
  with_server(() => {
    book = add_book(add_collector("Ali"), 1, 5)
    _ = blanks(book, 1, 4)
    scene.expect_refused("closed_book_is_whole", "update book set closed_at = now()")
    scene.expect_refused(
      "book_keeps_its_numbers",
      "update book set last_number = 4, closed_at = now()",
    )

    _ = (blanks(book, 5, 5), close(book))
    scene.expect_refused("closed_book_is_whole", "delete from stub where number = 3")
    scene.expect_refused("closed_book_is_whole", "update stub set number = 6 where number = 3")
  })
}

test "the database refuses to close a book by swapping it for a shorter one" {
  with_server(() => {
    _ = blanks(add_book(add_collector("Ali"), 1, 5), 1, 4)
    scene.expect_refused(
      "book_with_stubs_stays",
      """
        with gone as (delete from book returning *)
        insert into book select id, collector_id, series, 1, 4, now() from gone
        """,
    )
  })
}
