// Accounts, and logging in and out. Nobody joins by themselves: an admin adds each account.
import error
import json { Json }
import server/account { Password }
import server/http { Anyone, Created, NoLimit, Reply, Request, Response, SignedIn, Staff }
import server/members { Member }
import server/verbs { Verbs }
import ./access
import ./paging { Listing, Wanted }
import ./state { Grant, State, admin_role, database, staff_role }
import ./words { Name }

pub fn add_routes(edit router: http.Router<Text>) {
  router.write("POST /logout", log_out)
  router.read("GET /accounts", list)
  router.write("PUT /accounts/:id/clearances", set_clearances)
  router.write("PUT /accounts/:id/disabled", set_disabled)

  // These hash a password, so they get a longer time limit.
  router.with(members.slow, group => {
    group.write("POST /login", log_in)
    group.write("PUT /me/password", change_password)
    group.write("POST /accounts", add)
    group.write("PUT /accounts/:id/password", reset_password)
  })
}

// server/members limits guessing itself.
fn log_in(_: Anyone<NoLimit>, request: Request) -> Response {
  members.log_in_by_name(request, database)
}

fn log_out(caller: SignedIn<Text>, request: Request) -> Response {
  members.log_out(request, caller, database)
}

data PasswordChange is Json { old_password: Password, password: Password }

fn change_password(caller: SignedIn<Text>, request: Request, change: PasswordChange) -> Response {
  members.new_password(
    request,
    caller,
    change.old_password,
    change.password,
    database,
    (_, member) => { member.to_response() },
  )
}

type Kind = admin | staff | reader | archive

data AccountView is Json {
  id: Text,
  name: Text,
  kind: Kind,
  disabled: Bool,
  clearances: List<Name>? = none,
  archive: Text? = none,
}

fn view(member: Member, grant: Grant?) -> AccountView {
  kind: Kind = if member.role >= admin_role { :admin } else { :staff }
  shown = AccountView { id: member.id, name: member.name, kind, disabled: member.disabled }
  match grant {
    some(:reader(clearances)) => AccountView { ..shown, kind: :reader, clearances }
    some(:archive(archive)) => AccountView { ..shown, kind: :archive, archive }
    none => shown
  }
}

fn list(staff: Staff<Text>, wanted: Wanted) -> Listing<AccountView> {
  access.require_admin(staff)
  page = database.members().list(wanted.from, wanted.limit)
  state = database.state()
  Listing {
    results: page.items.map(member => view(member, state.grants.get(member.id))),
    next: page.next,
  }
}

data NewAccount is Json { name: Text, password: Text, kind: Kind, archive: Text? }

// A new reader has no clearances.
fn grant_for(state: State, kind: Kind, archive: Text?) -> Grant? {
  error.check(
    (kind is :archive) == (archive is not none),
    "Name an archive for an archive's account only.",
  )
  match kind {
    :admin => fail error.bad_request("An admin is added by ADMIN_NAME and ADMIN_PASSWORD.")
    :staff => none
    :reader => :reader([])
    :archive => {
      id = archive else panic("that was just checked")
      error.check(state.archives.has(id), "There's no such archive.", code: "unknown_archive")
      :archive(id)
    }
  }
}

fn add(staff: Staff<Text>, request: Request, new: NewAccount) -> Response {
  access.require_admin(staff)
  password = members.hash_password(new.password, database)
  database.write(request, staff, (state, tx) => {
    grant = grant_for(state, new.kind, new.archive)
    member = members.add_account(edit tx, new.name, password, database).to_member()
    if grant is some(limited) {
      state.grants.insert(member.id, limited)
    } else {
      members.set_role(edit tx, member.id, staff_role, members.as_staff(staff), database)
    }

    Created(view(member, grant)).respond()
  })
}

data Clearances is Json { clearances: List<Name> }

fn set_clearances(staff: Staff<Text>, request: Request, id: Str, new: Clearances) -> Response {
  access.require_admin(staff)
  database.write(request, staff, (state, _) => {
    if state.grants.get(id) is not some(:reader(_)) {
      fail error.not_found("There's no such reader.")
    }

    state.grants.put(id, :reader(new.clearances))
    http.empty(204)
  })
}

data Disabled is Json { disabled: Bool }

// Accounts are disabled and never removed, so that a description's author can still be named.
fn set_disabled(staff: Staff<Text>, request: Request, id: Str, new: Disabled) -> Response {
  access.require_admin(staff)
  database.write(request, staff, (_, tx) => {
    if new.disabled {
      members.disable(edit tx, id, members.as_staff(staff), database)
    } else {
      members.enable(edit tx, id, members.as_staff(staff), database)
    }

    http.empty(204)
  })
}

data NewPassword is Json { password: Text }

fn reset_password(staff: Staff<Text>, request: Request, id: Str, new: NewPassword) -> Response {
  access.require_admin(staff)
  password = members.hash_password(new.password, database)
  database.write(request, staff, (_, tx) => {
    members.set_password(edit tx, id, password, members.as_staff(staff), database)
    http.empty(204)
  })
}
