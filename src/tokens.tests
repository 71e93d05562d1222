// Follows every token that an operator gets hold of, to see what's left once they're dismissed.
import json
import server/scenarios { TestClient }
import ./access { Role }
import ./scene { operator, with_server }

with scenarios

// 1 is ADMIN_TOKEN's, 2 the leaver's, 3 another operator's and 4 a collector's. 5 can be added.
type Account = Int where 1 <= it <= 5
type Move = add_account(Role) | take_token(Account) | revoke_token(Account)
type Moves = List<Move> where it.size <= 8

// Tries the move with each token that's held, and keeps any that it gains.
fn play(move: Move, edit held: List<TestClient>) {
  for client in copy held {
    match move {
      :add_account(role) => {
        _ = client.post("/accounts", json.object().put("name", "X").put("role", role.name).finish())
      }
      :take_token(account) => {
        reply = client.post("/accounts/{account}/token", "")
        if reply.status() == 201 { held.push(scene.with_token("Sami", reply.text_at("token"))) }
      }
      :revoke_token(account) => _ = client.delete("/accounts/{account}/token")
    }
  }
}

fn expect_no_way_in(moves: [Move]) {
  with_server(() => {
    var held: List<TestClient> = [scene.add_operator("Sami")]
    nour = scene.add_operator("Nour")
    _ = scene.add_collector("Ali")
    for move in moves { play(move, edit held) }

    expect operator().delete("/accounts/2/token").status() == 204
    for client in held { expect client.get("/withdrawals").status() is 401 | 403 }
    expect nour.get("/withdrawals").status() == 200

    // Once the collectors' tokens are renewed, nothing at all is left.
    for account in 4..=operator().get("/accounts").int_at("items.size") {
      _ = scene.with_new_token("collector", account)
    }

    for client in held { expect client.get("/households").status() == 401 }
  })
}

test "whatever an operator did, revoking their token ends their access as one" (moves: Moves) {
  set_time_limit(2m)
  expect_no_way_in(moves)
}

test "no account's token outlasts their dismissal as an operator's, even one that they added" {
  expect_no_way_in([:add_account(each(Role.all)), :take_token(each(1..=5))])
}
