// Adding and deleting a home.
import server/scenarios { kill, Reply, start, TestClient, wait }
import ../main { with_server }
import ./clients { body_with, event, move_in, refusal, sign_up }
import ./evenings { post_evening }

with scenarios

test "a home is saved once for each idempotency key, and survives a crash" {
  with_server(() => {
    ann = sign_up("ann")
    for _ in 0..2 {
      reply = ann.with_header("idempotency-key", "k").post("/homes", `{"name":"Villa"}`)
      expect reply.status() == 201
    }

    kill()
    start([])
    homes = ann.get("/homes")
    expect homes.int_at("homes.size") == 1 and homes.text_at("homes.0.name") == "Villa"
  })
}

test "deleting a home or its owner's account ends all access to it" {
  with_server(() => {
    (home, sam) = (move_in(sign_up("ann")), sign_up("sam"))
    post_evening(home)
    _ = home.invite("sam")
    expect sam.delete(home.path).status() == 403
    expect home.owner.delete(each(home.path, "/me")).status() == 204

    wait(1m)
    expect home.post([event(0, 0, "heartbeat")]).status() == 401
    expect sam.get("{home.path}/report").status() == 404
    expect sam.get("/invitations").int_at("homes.size") == 0
  })
}

fn add_home(owner: TestClient, name: Str) -> Reply { owner.post("/homes", body_with(name)) }

test "a home's name has 1 to 100 characters" {
  with_server(() => {
    ann = sign_up("ann")
    expect add_home(ann, "å".repeat(100)).status() == 201
    for name in ["å".repeat(101), ""] {
      expect refusal(add_home(ann, name)) == "400 bad_request name"
    }
  })
}

test "a member owns at most 100 homes at a time" {
  with_server(() => {
    ann = sign_up("ann")
    ids = List.filled_by(100, i => add_home(ann, "Home {i}").text_at("id"))
    refused = add_home(ann, "One more")
    expect refused.status() == 409 and refused.text_at("message") == "You have too many homes."
    expect ann.delete("/homes/{ids[0]}").status() == 204
    expect add_home(ann, "One more").status() == 201
  })
}
