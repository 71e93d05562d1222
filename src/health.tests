import server/scenarios { anonymous, set_peer, wait }
import ./scene { with_server }

with scenarios

fn status() -> Int { anonymous().get("/healthz").status() }

test "the health check fails while the database is down" {
  with_server(() => {
    expect status() == 200
    set_peer("sql", :down)
    wait(1s)
    expect status() == 503
  })
}

// The time that a reply takes counts too. Each core reuses its last answer for a moment, so they
// may disagree at first, but not once the ten seconds are up.
fn expect_within_ten_seconds(expected: Int) {
  began = Clock.monotonic()
  expect scenarios.becomes_true(10s, () => status() == expected)
  expect Clock.monotonic() - began <= 10s
  wait(10s - (Clock.monotonic() - began))
  for _ in 0..8 { expect status() == expected }
}

test "however the database is lost, and for however long, the health check follows it" {
  (outage, length) = (each(scenarios.PeerResponse.down, :drop, :stall), each(0s, 3m))
  with_server(() => {
    for _ in 0..2 {
      expect status() == 200
      set_peer("sql", outage)
      expect_within_ten_seconds(503)
      wait(length)
      expect status() == 503

      set_peer("sql", :ok)
      expect_within_ten_seconds(200)
      expect scene.operator().get("/books").status() == 200
    }
  })
}
