import tasks
import time { Date }
import server/scenarios { Reply }
import ./scene { add_collector, figures, operator, start_round, with_server }

with scenarios

fn rows(reply: Reply) -> List<Text> {
  List.filled_by(reply.int_at("items.size"), i => {
    "{reply.text_at("items.{i}.day")}: {figures(reply, "items.{i}.cash")}"
  })
}

test "a statement has each day's own amounts, and what was owed by the end of it" {
  with_server(() => {
    scene.start_on_january_8()
    round = start_round()
    ali = round.collector
    _ = round.pay(1, usd: 50, on: "2027-01-05", change: 240_000)
    _ = round.pay(2, lbp: 1_790_000, on: "2027-01-05")
    _ = scene.exchange(ali, "x", "lbp", 10, 895_000, "2027-01-06")
    _ = (scene.hand_in(ali, "h", 55, 655_000, "2027-01-06"), scene.write_off(ali, "w", usd: 5))

    expected: List<Text> = [
      "2027-01-05: collected 50.00, short 50.00; "
        + "collected 1790000, change_given 240000, short 1550000",
      "2027-01-06: exchanged_in 10.00, handed_in 55.00, short 5.00; "
        + "exchanged_out 895000, handed_in 655000",
      "2027-01-08: written_off 5.00; ",
    ]

    path = "/accounts/{ali.id}/statement"
    expect rows(ali.client.get(path)) == expected
    for (from, left_out) in [(5, 0), (6, 1), (7, 2), (9, 3)] {
      expect rows(operator().get("{path}?from=2027-01-0{from}")) == expected[left_out..]
    }

    expect add_collector("Rima").client.get(path).status() == 404
  })
}

test "days that were entered newest first are listed oldest first, and a page carries on the sum" {
  with_server(() => {
    round = start_round()
    thick = scene.Round { ..round.by_operator(), book: scene.add_book(round.collector, 100, 249) }
    for back in 0..150 {
      day = Date.of(2027, 1, 8)?.plus_days(-back) else panic("that's a date")
      expect thick.pay(100 + back, usd: 1, on: "{day}").status() == 201
    }

    first = operator().get("/accounts/2/statement")
    expect rows(first).size == 100 and rows(first)[0] == "2026-08-12: collected 1.00, short 1.00; "
    after = "after={first.text_at("next")}"
    second = rows(operator().get("/accounts/2/statement?{after}"))
    expect second.size == 50 and second[0] == "2026-11-20: collected 1.00, short 101.00; "
    expect second[49] == "2027-01-08: collected 1.00, short 150.00; "
    expect scene.standing(round.collector) == "collected 150.00, short 150.00; "
    expect rows(operator().get("/accounts/2/statement?from=2026-09-01&{after}")) == second
  })
}

test "only a collector has a statement, and only what stands makes a row in it" {
  with_server(() => {
    round = start_round()
    ali = round.collector
    _ = (round.pay(1, usd: 5), scene.withdraw("/stubs/1"), scene.void(ali, round.book, 2))
    _ = scene.hand_in(add_collector("Rima"), "h", usd: 1)
    expect ali.client.get("/accounts/2/statement").body == `{"items":[]}`
    for path in ["/accounts/1/statement", "/accounts/99/statement"] {
      expect operator().get(path).status() == 404 and ali.client.get(path).status() == 404
    }

    for from in ["soon", "2027-02-30", "0000-01-01"] {
      expect ali.client.get("/accounts/2/statement?from={from}").status() == 400
    }
  })
}

test "a statement that's read as an entry arrives has all of that entry, or none" {
  with_server(() => {
    round = start_round()
    _ = round.pay(1, usd: 5)
    replies = simulate(only: [], () => tasks.map_index(2, i => {
      if i == 0 { return operator().get("/accounts/2/statement") }
      scene.hand_in(round.collector, "h", usd: 2, on: "2027-02-27")
    }))

    shown = rows(replies[0])
    expect shown == ["2027-03-01: collected 5.00, short 5.00; "]
      or shown
        == ["2027-02-27: handed_in 2.00, over 2.00; ", "2027-03-01: collected 5.00, short 3.00; "]
  })
}
