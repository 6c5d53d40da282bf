// Joining, passwords, and what an old session may do without one.
import tasks
import server/scenarios { anonymous, as_user, day, kill, Reply, start, wait }
import ../main { with_server }
import ./clients {
  body_with, change_password, event, log_in, move_in, next_password, refusal, sign_up,
}

with scenarios

test "nobody can join under an email address" {
  with_server(() => {
    reply = anonymous().post("/join", `{"name":"support@example.com","password":"a long password"}`)
    expect refusal(reply) == "400 name_is_address"
  })
}

test "an old session needs the password to delete the account" {
  with_server(() => {
    ann = sign_up("ann")
    wait(day)
    expect ann.delete("/me").status() == 403
    expect ann.call("DELETE", "/me", `{"password":"ann password"}`).status() == 204
  })
}

test "an old session needs the password to invite someone or delete a home" {
  with_server(() => {
    (ann, bob, eve) = (sign_up("ann"), sign_up("bob"), sign_up("eve"))
    (home, other) = (move_in(ann), move_in(ann))
    (staff, bob_id) = ("{home.path}/staff", home.invite("bob"))
    wait(11m)
    for password in [none, some("a wrong password")] {
      expect refusal(ann.post(staff, body_with("eve", password))) == "403 bad_password"
      expect refusal(ann.call("DELETE", home.path, body_with(password: password)))
        == "403 bad_password"
    }

    expect refusal(ann.delete(home.path)) == "403 bad_password"
    expect ann.get(staff).int_at("staff.size") == 1
      and eve.get("{home.path}/report").status() == 404
    expect ann.delete("{staff}/{bob_id}").status() == 204
    expect bob.get("{home.path}/report").status() == 404

    expect ann.post(staff, body_with("eve", "ann password")).status() == 201
    expect ann.call("DELETE", home.path, body_with(password: "ann password")).status() == 204

    fresh = log_in("ann")
    expect fresh.post("{other.path}/staff", body_with("eve")).status() == 201
    expect fresh.delete(other.path).status() == 204
  })
}

test "a session needs no password until it's ten minutes old, however busy it is" {
  with_server(() => {
    (home, _) = (move_in(sign_up("ann")), sign_up("bob"))
    wait(595s)
    _ = home.invite("bob")
    wait(6s)
    expect refusal(home.owner.post("{home.path}/staff", body_with("bob"))) == "403 bad_password"
    expect refusal(home.owner.delete(home.path)) == "403 bad_password"
  })
}

test "only an owner's password is looked at" {
  with_server(() => {
    (home, bob, eve) = (move_in(sign_up("ann")), sign_up("bob"), sign_up("eve"))
    _ = home.invite("bob")
    wait(11m)
    sent: List<Text> = [`"ann password"`, `"bob password"`, `"eve password"`, `""`, "null", "5"]
    for password in [Text("")] + sent.map(it => `,"password":` + it) {
      body = `{"name":"eve"` + password + "}"
      for (method, path) in [("POST", "{home.path}/staff"), ("DELETE", home.path)] {
        reply = bob.call(method, path, body)
        expect refusal(reply) == "403 owner_only"
        expect reply.text_at("message") == "Only the home's owner can do this."
        expect eve.call(method, path, body).status() == 404
      }
    }
  })
}

test "an invitation or a deletion that needed no password can still be repeated" {
  with_server(() => {
    (home, _) = (move_in(sign_up("ann")), sign_up("bob"))
    for _ in 0..2 {
      ann = home.owner.with_header("idempotency-key", "invite")
      expect ann.post("{home.path}/staff", body_with("bob")).status() == 201
    }

    for _ in 0..2 {
      expect home.owner.with_header("idempotency-key", "delete").delete(home.path).status() == 204
    }
  })
}

test "an invitation or a deletion that has a password is done once, and its repeat is refused" {
  with_server(() => {
    (home, _) = (move_in(sign_up("ann")), sign_up("bob"))
    (inviter, staff) = (home.owner.with_header("idempotency-key", "invite"), "{home.path}/staff")
    invitation = body_with("bob", "ann password")
    expect inviter.post(staff, invitation).status() == 201
    expect refusal(inviter.post(staff, invitation)) == "409 already_done"
    expect home.owner.get(staff).int_at("staff.size") == 1

    deleter = home.owner.with_header("idempotency-key", "delete")
    deletion = body_with(password: "ann password")
    expect deleter.call("DELETE", home.path, deletion).status() == 204
    expect refusal(deleter.call("DELETE", home.path, deletion)) == "409 already_done"
  })
}

fn try_log_in(password: Str) -> Reply { anonymous().post("/login", body_with("ann", password)) }

test "a new password ends every session, and keeps hub keys and invitations" {
  with_server(() => {
    (home, bob) = (move_in(sign_up("ann")), sign_up("bob"))
    _ = home.invite("bob")
    earlier = [home.owner, log_in("ann")]
    expect refusal(change_password(home.owner, "a wrong password")) == "403 bad_password"
    for session in earlier { expect session.get("/homes").status() == 200 }

    reply = change_password(home.owner, "ann password")
    expect reply.status() == 200
    ann = as_user("ann").with_header("authorization", "Bearer {reply.text_at("token")}")
    for _ in 0..2 {
      expect ann.get("/homes").int_at("homes.size") == 1
      for session in earlier { expect session.get("/homes").status() == 401 }
      expect try_log_in(next_password).status() == 200
        and try_log_in("ann password").status() == 401
      expect home.post([event(0, 0, "heartbeat")]).status() == 200
      expect bob.get("{home.path}/report").status() == 200
      kill()
      start([])
    }
  })
}

test "a change of password always needs the old one, and a new one that could join" {
  with_server(() => {
    home = move_in(sign_up("ann"))
    expect refusal(change_password(home.owner, none)) == "403 bad_password"
    expect change_password(home.owner, "ann password", to: none).status() == 400
    for weak in ["", "short", "password", "x".repeat(5000)] {
      reply = change_password(home.owner, "ann password", to: weak)
      expect reply.status() == 400
      expect reply.body == anonymous().post("/join", body_with("bob", weak)).body
    }

    for other in [home.hub, anonymous()] {
      expect change_password(other, "ann password").status() == 401
    }

    expect home.owner.get("/homes").status() == 200 and try_log_in("ann password").status() == 200
  })
}

test "whatever fails, no login with the old password outlasts a change that it races with" {
  with_server(() => {
    ann = sign_up("ann")
    replies = simulate(() => tasks.map_index(3, i => {
      if i == 0 { change_password(ann, "ann password") } else { try_log_in("ann password") }
    }))

    is_changed = try_log_in(next_password).status() == 200
    if replies[0].end is :status(200) { expect is_changed }
    logins = replies[1..].filter(reply => reply.end is :status(200))
    for session in logins.map(reply => as_user("thief").with_login(reply)) + [ann] {
      expect session.get("/homes").status() == if is_changed { 401 } else { 200 }
    }
  })
}
