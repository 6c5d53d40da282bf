// Inviting support staff, and ending an invitation.
import server/scenarios
import ../main { with_server }
import ./clients { Household, move_in, refusal, sign_up }
import ./evenings { post_evening }

with scenarios

test "invited staff see just that home, and only until they're dismissed or resign" {
  with_server(() => {
    (ann, sam) = (sign_up("ann"), sign_up("sam"))
    (home, other) = (move_in(ann), move_in(ann))
    post_evening(home)
    as_sam = Household { ..home, owner: sam }
    expect as_sam.report(0, 1000).status() == 404

    id = home.invite("sam")
    expect home.invite("Sam") == id
    expect ann.get("{home.path}/staff").int_at("staff.size") == 1
    expect "/homes/{sam.get("/invitations").text_at("homes.0.id")}" == home.path
    expect as_sam.report(0, 1000).body == home.report(0, 1000).body
    expect as_sam.network(100).body == home.network(100).body
    expect sam.get("{other.path}/report").status() == 404
    expect sam.post("{home.path}/hub-key", `{}`).status() == 403
    expect sam.post("{home.path}/staff", `{"name":"sam"}`).status() == 403

    expect ann.delete("{home.path}/staff/{id}").status() == 204
    expect as_sam.report(0, 1000).status() == 404 and as_sam.network(100).status() == 404

    _ = home.invite("sam")
    expect sam.delete(home.path.replace("homes", "invitations")).status() == 204
    expect as_sam.report(0, 1000).status() == 404
    expect sam.get("/invitations").int_at("homes.size") == 0
  })
}

test "an invitation is for an account, and not for whoever has its name later" {
  with_server(() => {
    home = move_in(sign_up("ann"))
    expect refusal(home.owner.post("{home.path}/staff", `{"name":"sam"}`)) == "422 no_such_member"
    expect refusal(home.owner.post("{home.path}/staff", `{"name":"ann"}`)) == "422 is_owner"
    sam = sign_up("sam")
    _ = home.invite("sam")
    expect sam.delete("/me").status() == 204
    expect sign_up("sam").get("{home.path}/report").status() == 404
    expect home.owner.get("{home.path}/staff").int_at("staff.size") == 0
  })
}

test "a page has 50 invitations unless it's asked for 1 to 200" {
  with_server(() => {
    (ann, bob) = (sign_up("ann"), sign_up("bob"))
    for _ in 0..51 { _ = move_in(ann).invite("bob") }
    first = bob.get("/invitations")
    rest = bob.get("/invitations?from={first.text_at("next").percent_encode()}")
    expect first.int_at("homes.size") == 50
    expect rest.int_at("homes.size") == 1 and rest.json_at("next") == "null"
    expect not first.contains(rest.text_at("homes.0.id"))

    expect bob.get("/invitations?limit=200").int_at("homes.size") == 51
    for limit in [0, 201] {
      expect refusal(bob.get("/invitations?limit={limit}")) == "400 bad_request limit"
    }
  })
}
