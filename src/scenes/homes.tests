// Adding and deleting a home.
import server/scenarios { kill, start, wait }
import ../main { with_server }
import ./clients { event, move_in, sign_up }
import ./evenings { post_evening }

with scenarios

test "a home is saved once for each idempotency key, and survives a crash" {
  with_server(() => {
    ann = sign_up("ann")
    for _ in 0..2 {
      reply = ann.with_header("idempotency-key", "k").post("/homes", `{"name":"Villa"}`)
      expect reply.status() == 201
    }

    kill()
    start([])
    homes = ann.get("/homes")
    expect homes.int_at("homes.size") == 1 and homes.text_at("homes.0.name") == "Villa"
  })
}

test "deleting a home or its owner's account ends all access to it" {
  with_server(() => {
    (home, sam) = (move_in(sign_up("ann")), sign_up("sam"))
    post_evening(home)
    _ = home.invite("sam")
    expect sam.delete(home.path).status() == 403
    expect home.owner.delete(each(home.path, "/me")).status() == 204

    wait(1m)
    expect home.post([event(0, 0, "heartbeat")]).status() == 401
    expect sam.get("{home.path}/report").status() == 404
    expect sam.get("/invitations").int_at("homes.size") == 0
  })
}
