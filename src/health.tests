import server/scenarios { anonymous, set_peer, wait }
import ./scene { with_server }

with scenarios

fn status() -> Int { anonymous().get("/healthz").status() }

test "the health check fails while the database is down" {
  with_server(() => {
    expect status() == 200
    set_peer("sql", :down)
    wait(1s)
    expect status() == 503
  })
}
