// Who is calling, and which rows they may reach. A statement takes each table from one of these
// functions, and the library adds the owner's condition, so a handler can't forget it.

import error
import json { Json }
import keys
import sql { Row, Sql }
import server/auth
import server/db { Tx }
import server/http { SignedIn, Staff }
import server/row_ids
import server/tables
import server/verbs

// ## Callers
// A handler that only reads takes a SignedIn if anyone with an account may call it, and a Staff if
// it's for curators and admins. One that reaches a demo or writes takes a caller from "Turns".

// In order of rank, since the library knows a role by its number.
pub type Role = presenter | curator | admin
pub Role is Json
pub Role is Row

// The first migration adds this account, which is an admin.
pub const first_admin_id = 1

// An account, and the stored token that it signed in with. The first admin has none.
pub type Login { pub readonly account: Text, token_hash: [u8; 32]? }

data TokenOwner is Row { id: Int, role: Role }

// The admin's token is a setting. Every other is stored, as its hash.
pub fn sign_in(request: http.SignInRequest, admin_token: keys.Key) -> auth.SignIn<Login> {
  proof = auth.verify_key("ADMIN_TOKEN", request.bearer(), admin_token) catch e {
    return auth.key_unavailable(e)
  }

  if proof is not none {
    return auth.by_proof_lookup_with_id(
      proof,
      _ => :found(Login { account: "{first_admin_id}", token_hash: none }, Int(Role.admin)),
      login => copy login.account,
    )
  }

  auth.by_hash_with_id(
    request.bearer(),
    hash => {
      owner = Accounts.whole().find_by_token<TokenOwner>("token_hash", hash) else return :unknown
      :found(Login { account: "{owner.id}", token_hash: hash }, Int(owner.role))
    },
    login => copy login.account,
  )
}

// ## Turns
// Transactions are at read committed, so only these locks keep what a handler has checked true
// until it commits. Rows can only be written through a caller that holds their lock. An account's
// lock comes before the master's.

// Waits for the account's other writes, or in a read does nothing. Its token may have been replaced
// since sign-in, but can't be from here until the commit.
fn take_turn(by: SignedIn<Login>, edit tx: Tx) {
  tx.lock(by.owner())
  hash = by.id.token_hash else return
  if tx.one<Int>("select 1 from {Accounts.readable(by.owner())} where token_hash = {hash}")
      is none {
    fail error.new(401, "this token has been replaced", code: "token_replaced")
  }
}

// Anyone with an account. Their writes to their demos take turns, and their reads don't wait.
pub check Presenter { owner: auth.Owner }

pub Presenter is verbs.Caller<Login> {
  checks = []
  fn admit(take by: SignedIn<Login>, _: (), edit tx: Tx) -> Presenter {
    take_turn(by, edit tx)
    Presenter { owner: by.owner() }
  }
}

// Advisory locks belong to the whole database, which another installation may share.
const master_lock: Sql = "hashtextextended(current_schema() || '.master', 0)"

// A curator or an admin, who has the master and its stories to themselves.
pub check Curator {}

pub Curator is verbs.Caller<Login> {
  checks = []
  fn admit(take by: Staff<Login>, _: (), edit tx: Tx) -> Curator {
    take_turn(http.caller_of_staff(by), edit tx)
    _ = tx.one<Int>("select 1 from pg_advisory_xact_lock({master_lock})")
    Curator {}
  }
}

// Keeps curators from changing the master and its stories until the commit. Any number of
// presenters can hold it at once.
pub fn hold_master(_: Presenter, edit tx: Tx) {
  _ = tx.one<Int>("select 1 from pg_advisory_xact_lock_shared({master_lock})")
}

pub check Admin { staff: Staff<Login> }

pub Admin is verbs.Caller<Login> {
  checks = ["admin"]
  fn admit(take by: Staff<Login>, _: (), edit tx: Tx) -> Admin {
    if by.role < Int(Role.admin) { fail error.forbidden("only an admin manages accounts") }
    take_turn(http.caller_of_staff(by), edit tx)
    Admin { staff: by }
  }
}

// Waits for the writes that another account has under way, and holds up its next until the commit.
pub fn hold_account(admin: Admin, edit tx: Tx, id: Int) {
  tx.lock(http.owner_for(admin.staff, "{id}"))
}

// ## Tables

pub type Accounts {}

Accounts is tables.OfMember {
  name = "account"
  member_column = "id"
}

pub fn accounts_for_admin(admin: Admin) -> sql.Writable<Accounts, sql.Everyone> {
  Accounts.whole().for_staff(admin.staff)
}

// Any route may read the master, since demos are copied from it. Only a curator's can write to it.

pub type Master {}
Master is tables.Shared { name = "master" }

pub fn master() -> sql.Rows<Master> { Master.rows().read_only() }
pub fn master_for_curator(_: Curator) -> sql.Writable<Master, sql.Everyone> { Master.rows() }

pub type MasterRecords {}
MasterRecords is tables.Shared { name = "master_record" }

pub fn master_records() -> sql.Rows<MasterRecords> { MasterRecords.rows().read_only() }

pub fn master_records_for_curator(_: Curator) -> sql.Writable<MasterRecords, sql.Everyone> {
  MasterRecords.rows()
}

pub type Stories {}
Stories is tables.Shared { name = "story" }

pub fn stories() -> sql.Rows<Stories> { Stories.rows().read_only() }
pub fn stories_for_curator(_: Curator) -> sql.Writable<Stories, sql.Everyone> { Stories.rows() }

pub type StoryRecords {}
StoryRecords is tables.Shared { name = "story_record" }

pub fn story_records() -> sql.Rows<StoryRecords> { StoryRecords.rows().read_only() }

pub fn story_records_for_curator(_: Curator) -> sql.Writable<StoryRecords, sql.Everyone> {
  StoryRecords.rows()
}

// A demo and all that's in it belong to its presenter.

pub type Demos {}

Demos is tables.OfMember {
  name = "demo"
  member_column = "presenter_id"
}

pub Demos is row_ids.Table {
  Key = Int
  fn column() -> row_ids.Column { Demos.whole().ids_in("id") }
}

pub fn demos_for_presenter(presenter: Presenter) -> sql.Writable<Demos> {
  Demos.writable(presenter.owner)
}

pub type Choices {}

Choices is tables.OfParent {
  Parent = Demos
  name = "demo_story"
  parent_column = "demo_id"
  outlives = ["needed"]  // A story still needs a record that the presenter has deleted.
}

pub fn choices_for_presenter(presenter: Presenter, demo_id: Int) -> sql.Writable<Choices> {
  Choices.under(Demos.as_parents(presenter.owner)).writable().under_parent(demo_id)
}

pub type DemoRecords {}

DemoRecords is tables.OfParent {
  Parent = Demos
  name = "demo_record"
  parent_column = "demo_id"

  // The library asks for this of a column with no foreign key. No record really outlasts its
  // parent, because the rule parent_in_same_demo refuses that commit.
  outlives = ["parent"]
}

pub fn records_for_presenter(presenter: Presenter, demo_id: Int) -> sql.Writable<DemoRecords> {
  DemoRecords.under(Demos.as_parents(presenter.owner)).writable().under_parent(demo_id)
}

// A curator can see whose each demo is and which stories it uses, but not its records.

pub data AccountName is Row { id: Int, name: Text }

pub fn account_names(curator: Staff<Login>) -> sql.Rows<AccountName> {
  "select id, name from {Accounts.whole().for_staff(curator)}"
}

pub fn demos_for_curator(curator: Staff<Login>) -> sql.Rows<Demos> {
  Demos.whole().for_staff(curator).read_only()
}

pub fn choices_for_curator(curator: Staff<Login>) -> sql.Rows<Choices> {
  Choices.whole(Demos.whole()).for_staff(curator).read_only()
}
