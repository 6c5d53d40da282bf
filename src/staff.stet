// The routes by which an owner lets support staff see a home, and by which either of them ends
// that.
import error
import json { Json }
import server/http { Created, Reply, Request, Response, SignedIn }
import server/verbs { Verbs }
import ./access
import ./queries
import ./state { database, Invitation, State }

pub fn add_routes(edit router: http.Router<Text>) {
  router.with(access.password_time_limit, group => group.write("POST /homes/:home/staff", invite))
  router.read("GET /homes/:home/staff", list_staff)
  router.write("DELETE /homes/:home/staff/:member", dismiss)
  router.read("GET /invitations", list_invitations)
  router.write("DELETE /invitations/:home", resign)
}

// Any `password` gets through here, since it's only read once the caller is known to be the owner.
data Invitee is Json { name: Text, password: json.RawJson? }

data StaffReply is Json { id: Text, name: Text, invited_at: Moment }

// Inviting someone twice changes nothing, so one dismissal always ends their access.
fn invite(caller: SignedIn<Text>, request: Request, home: Str, invitee: Invitee) -> Response {
  access.write_confirmed(request, caller, home, (state, tx) => {
    access.check_owner(state, tx.user_id, home)
    member = tx.members.by_name(invitee.name)
      else fail error.new(422, "Nobody has that name.", code: "no_such_member")
    if member.id == tx.user_id { fail error.new(422, "You own this home.", code: "is_owner") }

    invitation = state.staff.get((home, member.id)) else Invitation { invited_at: tx.now }
    state.staff.put((home, member.id), invitation)
    Created(StaffReply { id: member.id, name: member.name, invited_at: invitation.invited_at })
      .respond()
  })
}

data StaffList is Json { staff: List<StaffReply> }

fn list_staff(caller: SignedIn<Text>, request: Request, home: Str) -> StaffList {
  rows = database.read(request, state => {
    access.check_owner(state, caller.id, home)
    state.staff.all().under(home).to_list()
  })

  // A member who has just left is gone a moment before their invitations are.
  members = database.members()
  staff = rows.filter_map((((_, id), invitation)) => {
    StaffReply { id, name: (try members.get(id)).name, invited_at: invitation.invited_at }
  })

  StaffList { staff }
}

fn dismiss(caller: SignedIn<Text>, request: Request, home: Str, member: Str) -> Response {
  database.write(request, caller, (state, tx) => {
    access.check_owner(state, tx.user_id, home)
    end_invitation(edit state, home, member)
  })
}

fn resign(caller: SignedIn<Text>, request: Request, home: Str) -> Response {
  database.write(request, caller, (state, tx) => end_invitation(edit state, home, tx.user_id))
}

fn end_invitation(edit state: State, home: Str, member_id: Str) -> Response {
  if not state.staff.has((home, member_id)) { fail error.not_found() }
  state.staff.remove((home, member_id))
  http.empty(204)
}

type PageSize = Int where 1 <= it <= 200
data Wanted is http.Query { from: Text = "", limit: PageSize = 50 }
data InvitedHome { id: Text, name: Text, invited_at: Moment }
data InvitedHomes { homes: List<InvitedHome>, next: Text? }
InvitedHomes is Json { writes_null = true }

fn list_invitations(caller: SignedIn<Text>, request: Request, wanted: Wanted) -> InvitedHomes {
  queries.refuse_unknown<Wanted>(request)
  database.read(request, state => {
    rows = state.staff.all_with_key(it => it.member, caller.id)
    page = rows.page(wanted.from, wanted.limit, ((id, _), invitation) => {
      home = state.homes.get(id) else panic("invitations are removed with their home")
      name = access.viewer_for(state, caller, id).open(home.details).name
      InvitedHome { id, name, invited_at: invitation.invited_at }
    })

    InvitedHomes { homes: page.items, next: page.next }
  })
}
