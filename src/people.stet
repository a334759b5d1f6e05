// The routes for accounts. Nobody joins without an administrator's invitation.
import error
import json { Json }
import server/account
import server/auth
import server/http { Anyone, NoLimit, Request, Response, SignedIn, Staff }
import server/members { Members }
import server/password_reset
import server/saved_state { Tx }
import server/verbs { Verbs }
import ./slug { Slug }
import ./state { Channel, Channels, PersonId, State, database }
import ./watching

// Someone is "present" from their invitation on, except while they're shut out.
const max_present = 2_000
pub const max_people = 10_000

pub fn add_routes(edit router: http.Router<Text>) {
  router.read("GET /people", list)
  router.write("POST /people", invite)
  router.write("DELETE /people/:name", disable)
  router.write("PUT /people/:name", let_back)
  router.write("POST /logout", log_out)

  // These hash a password, so they get a longer time limit.
  router.with(members.slow, group => {
    group.write("POST /join", join)
    group.write("POST /login", log_in)
  })
}

fn is_present(accounts: Members, id: Str) -> Bool { accounts.get(id)?.disabled == false }

pub fn find_present(state: State, tx: Tx, name: Str) -> PersonId? {
  (account_id, person) = try state.person_named(name)
  if is_present(tx.members, account_id) { person.id } else { none }
}

// Call this after adding someone or letting them back. If it fails, the whole change is undone.
fn check_room(tx: Tx) {
  if tx.members.list().items.count(member => not member.disabled) > max_present {
    fail error.new(507, "there's room for 2,000 people who aren't shut out", code: "full")
  }
}

data People is Json { people: List<Text> }

fn list(_: SignedIn<Text>, request: Request) -> People {
  everyone = database.read(request, state => state.people.all_by(it => it.name).to_list())
  accounts = database.members()
  present = everyone.filter(((account_id, _)) => is_present(accounts, account_id))
  People { people: present.map(((_, person)) => person.name) }
}

data Invitee is Json { name: Slug }

// Replies with a code for the administrator to hand over.
fn invite(admin: Staff<Text>, request: Request, invitee: Invitee) -> Response {
  code = auth.new_token()
  database.write(request, admin, (state, tx) => {
    permission = members.as_staff(admin)
    member = password_reset.invite_by_hand(edit tx, invitee.name, code, permission, database)

    // Someone who hasn't joined yet may be invited again, as when their code has expired.
    if not state.people.has(member.id) {
      state.add_person(member.id, member.name)
      check_room(tx)
    }

    state.inviters.put(member.id, admin.id)
    tx.mark_response_secret()
    http.json_with_token(201, "code", code)
  })
}

// Shuts out someone who has left. What they wrote stays.
fn disable(admin: Staff<Text>, request: Request, name: Str) -> Response {
  database.write(request, admin, (state, tx) => {
    (account_id, person) = error.found(state.person_named(name))

    // `as_staff` wouldn't cover another administrator. The caller stays, so one is always left.
    if account_id == admin.id { fail error.forbidden("you can't shut yourself out") }
    members.disable(edit tx, account_id, members.allowed_by_app(), database)
    in_use = state.channels.all_by(it => it.name).keys()
    take_off(edit state.channels, in_use, person.id)
    watching.end_all(edit state.watches, in_use, person.id)
    http.empty(204)
  })
}

// They get back their password and their role, and nothing else.
fn let_back(admin: Staff<Text>, request: Request, name: Str) -> Response {
  database.write(request, admin, (state, tx) => {
    (account_id, person) = error.found(state.person_named(name))
    if is_present(tx.members, account_id) { return http.empty(204) }
    members.enable(edit tx, account_id, members.allowed_by_app(), database)
    check_room(tx)
    end_invitations_by(edit state, edit tx, account_id)
    clear_leftovers(edit state, person.id)
    http.empty(204)
  })
}

// `join` refuses these codes only while their maker is shut out. Ending an invitee's sessions ends
// their code for good.
fn end_invitations_by(edit state: State, edit tx: Tx, account_id: Str) {
  for (invitee, inviter) in state.inviters.all().to_list() {
    if inviter != account_id { continue }
    members.end_sessions(edit tx, invitee, members.allowed_by_app(), database)
    state.inviters.remove(invitee)
  }
}

// Someone who was shut out is still in channels that had been replaced by then, and in any that an
// older version added them to. A split of one of those may also have given them watches.
fn clear_leftovers(edit state: State, person: PersonId) {
  var holding = List<Text>()
  for row in state.channels.all() {
    if row.value().has_member(person) { holding.push(row.key()) }
  }

  take_off(edit state.channels, holding, person)
  watching.end_all(edit state.watches, state.channels.all_by(it => it.name).keys(), person)
}

fn take_off(edit channels: Channels, ids: [Text], person: PersonId) {
  claim every id: Text { is_same_channel((old channels).row(id), channels.row(id)) }

  for id in ids {
    _ = channels.update(id, channel => channel.remove_member(person))
  }
}

// Its members and subscribers may differ.
spec fn is_same_channel(was: Channel?, now: Channel?) -> Bool {
  earlier = was else return now is none
  now is some(later)
    and later.replaced_by == earlier.replaced_by
    and (later.access is :open) == (earlier.access is :open)
}

// The library limits the guessing of codes and passwords, here and in `log_in`.
fn join(_: Anyone<NoLimit>, request: Request) -> Response {
  (code, password) = (account.text_in(request, "code"), account.password_in(request))
  password_reset.finish(request, code, password, database, (draft, member) => {
    // Whoever made a code can use it, so it mustn't outlast them.
    if draft.state.inviters.get(member.id) is some(inviter) {
      if not is_present(draft.tx.members, inviter) { fail error.forbidden(code: "bad_code") }
      draft.state.inviters.remove(member.id)
    }

    http.empty(204)
  })
}

fn log_in(_: Anyone<NoLimit>, request: Request) -> Response {
  members.log_in_by_name(request, database)
}

fn log_out(caller: SignedIn<Text>, request: Request) -> Response {
  members.log_out(request, caller, database)
}
