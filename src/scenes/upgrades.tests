// Upgrading a database that an older version made, and going back to an older version.
import sql { Sql }
import server/db { Schema }
import server/scenarios { kill, start }
import server/test_db
import ../database
import ../main { with_database }
import ./calls {
  admin, dates, delete_all, listing, preview, put_story, refused_restore, reset, restore, retitle,
  stale_demos, unpin, with_token,
}
import ./replies { difference, refusal, statuses_in }
import ./setup { set_up_demo }
import ./stored { everything_in_demos }

with main

// ## Older versions
// A version is known by how many of the migrations it has, and named for the first that it lacks.

const before_record_revisions = 10  // The first version, 871fd5f.
const before_admin_token_rule = 14
const before_story_needs = 15  // bc6bbc4, which had no changes or restores.
const before_parent_rule = 17  // 13488ef.

// ## Upgrading

// The story needs a customer and its order.
const old_master: Sql = """
  insert into master (day) values ('2024-03-10');
  insert into master_record (key, parent, title, notes, opened_on) values
    ('customer-acme', null, 'Acme', '', '2021-05-17'),
    ('order-1', 'customer-acme', 'Anvils', '', '2024-01-15');
  insert into story (name, title, description) values ('sale', 'A sale', '');
  insert into story_record values ('sale', 'order-1')
  """

// The admin made it a week ago, and edited and pinned its customer. Each statement here is a
// transaction, so one of them writes both the demo and its story, as a reset does.
const old_demo: Sql = """
  with made as (
    insert into demo (presenter_id, name, size_limit, day) values (1, 'Old', 20, '2027-02-22')
    returning id)
  insert into demo_story select id, 0, 'sale', 'included', 1 from made;
  insert into demo_record (demo_id, key, parent, title, notes, opened_on, is_pinned) values
    (1, 'customer-acme', null, 'Edited', '', '2024-04-30', true),
    (1, 'order-1', 'customer-acme', 'Anvils', '', '2026-12-29', false)
  """

const customer_changed: Sql = """
  update master_record set title = 'Acme Ltd' where key = 'customer-acme';
  update story set revision = default
  """

const order_changed: Sql = """
  update master_record set title = 'Rockets' where key = 'order-1';
  update story set revision = default
  """

const demo_restored: Sql = "update demo set name = name"
const master_restored: Sql = "update master_record set title = title"

fn from_first_version(history: [Sql], scene: fn()) {
  with_database(before_record_revisions, history, scene)
}

test "a demo from before the upgrade follows today, and its copies can become old" {
  history: List<Sql> =
    each([old_master, old_demo], [old_master, old_demo, demo_restored, master_restored])

  from_first_version(history, () => {
    expect dates(admin(), "/demos/1", "order-1") == "opened 2027-01-05"
    expect stale_demos(admin()) == ""
    expect reset(admin(), "/demos/1").status() == 200 and stale_demos(admin()) == ""
    expect dates(admin(), "/demos/1", "customer-acme") == "opened 2024-05-07"

    expect retitle(admin(), "customer-acme").status() == 200
    expect reset(admin(), "/demos/1").status() == 200 and stale_demos(admin()) == `1["sale"]`
  })
}

test "a copy that was old before the upgrade keeps its demo stale" {
  history: List<Sql> = each(
    [old_master, old_demo, customer_changed],
    [old_master, old_demo, customer_changed, master_restored, demo_restored],
  )

  from_first_version(history, () => {
    expect stale_demos(admin()) == `1["sale"]`
    expect reset(admin(), "/demos/1").status() == 200 and stale_demos(admin()) == `1["sale"]`
    expect unpin(admin(), "/demos/1", "customer-acme").status() == 204
    expect reset(admin(), "/demos/1").status() == 200 and stale_demos(admin()) == ""
  })
}

test "a copy isn't old because another record of its story changed before the upgrade" {
  from_first_version([old_master, old_demo, order_changed], () => {
    expect stale_demos(admin()) == `1["sale"]`
    expect reset(admin(), "/demos/1").status() == 200 and stale_demos(admin()) == ""
  })
}

test "a demo from before the upgrade can't drop an included story until it's reset" {
  more_stories: Sql = """
    insert into master_record (key, parent, title, notes, opened_on) values
      ('order-2', 'customer-acme', 'Rockets', '', '2024-03-01');
    insert into story (name, title, description) values ('soon', 'Soon', '');
    insert into story_record values ('soon', 'order-2')
    """

  from_first_version([old_master, old_demo, more_stories], () => {
    (ann, demo) = (admin(), "/demos/1")

    // A story that was left out can go.
    expect statuses_in(ann.patch(demo, listing(["sale", "soon"], 2))) == "included too_large"
    expect ann.patch(demo, listing(["sale"], 3)).status() == 200
    expect difference(ann.patch(demo, listing(["sale", "soon"]))) == "+[order-2] -[]"
    expect stale_demos(admin()) == ""

    for name in ["soon", "sale"] {
      expect refusal(preview(ann, demo, listing([name]))) == "409 reset_first"
      expect refusal(ann.patch(demo, listing([name]))) == "409 reset_first"
    }

    expect reset(ann, demo).status() == 200
    expect difference(ann.patch(demo, listing(["soon"]))) == "+[] -[order-1]"
  })
}

test "a demo from before changes were added can't bring a record back until it's reset" {
  dispute: Sql = """
    insert into master (day) values ('2024-03-10');
    insert into master_record (key, parent, title, notes, cents, opened_on) values
      ('customer-acme', null, 'Acme', '', null, '2021-05-17'),
      ('order-1', 'customer-acme', 'Anvils', '', null, '2024-01-15'),
      ('invoice-1', 'order-1', 'Invoice 1', '', 480000, '2024-01-30'),
      ('case-1', 'invoice-1', 'Wrong tax rate', '', null, '2024-03-08'),
      ('customer-bolt', null, 'Bolt', '', null, '2023-11-02');
    insert into story (name, title, description) values ('dispute', 'A dispute', '');
    insert into story_record values ('dispute', 'case-1');
    insert into demo (presenter_id, name, size_limit, day) values (1, 'Old', 10, '2024-03-10');
    insert into demo_story select 1, 0, name, 'included', revision from story;
    insert into demo_record (demo_id, key, parent, title, notes, cents, opened_on, revision)
    select 1, key, parent, title, notes, cents, opened_on, revision
    from master_record where key <> 'customer-bolt'
    """

  with_database(before_story_needs, history: [dispute], () => {
    (ann, demo) = (admin(), "/demos/1")
    expect ann.patch("{demo}/records/invoice-1", `{"cents":1}`).status() == 204
    expect restore(ann, demo, "invoice-1").int_at("cents") == 480_000
    delete_all(ann, demo, ["case-1"])

    // It's the same for a record that a change has brought in, and for a key that nobody has.
    expect put_story(admin(), "bolt", ["customer-bolt"]).status() == 204
    expect difference(ann.patch(demo, listing(["dispute", "bolt"]))) == "+[customer-bolt] -[]"
    delete_all(ann, demo, ["customer-bolt"])
    for key in ["case-1", "customer-bolt", "order-99"] {
      expect refused_restore(ann, demo, key) == "409 reset_first"
    }

    expect reset(ann, demo).status() == 200
    delete_all(ann, demo, ["case-1"])
    expect restore(ann, demo, "case-1").status() == 200
  })
}

test "an upgrade ends a second token that the first admin was given, and no other" {
  tokens: Sql = """
    update account set token_hash = sha256('11111111111111111111111111111111');
    insert into account (name, role, token_hash)
    values ('eve', 'admin', sha256('22222222222222222222222222222222'))
    """

  with_database(before_admin_token_rule, history: [tokens], () => {
    expect with_token("eve", "2".repeat(32)).get("/master").status() == 200
    expect with_token("admin", "1".repeat(32)).get("/master").status() == 401
  })
}

// ## Going back a version

// A version that has just the first `count` migrations.
type Version<count> {}
Version<count> is Schema { steps = copy database.Migrations.steps[..count] }

// Whether the version gets past its migrations, on the scene's database.
fn starts<S: Schema>() -> Bool {
  var opened = test_db.of_scene()
  opened.migrate<S>() catch e {
    expect "{e}".contains("(block_rollback)")
    return false
  }

  true
}

fn migrations_run() -> List<List<Text?>> {
  test_db.rows("select to_json(each)::text from st_step each order by 1")
}

test "a version from before changes were added refuses to start, and changes nothing" {
  // This version made the database, or else the real 13488ef did, and marked none of its
  // migrations.
  history: List<Sql> = each([], ["update st_step set blocks_rollback = false"])

  with_database(before_parent_rule, history, () => {
    (_, ann, demo) = set_up_demo(["dispute", "soon", "bolt"], 10)
    kill()
    before = everything_in_demos() + migrations_run()
    expect not starts<Version<before_record_revisions>>()
      and not starts<Version<before_story_needs>>()
    expect everything_in_demos() + migrations_run() == before

    start([])
    delete_all(ann, demo, ["case-1"])
    expect restore(ann, demo, "case-1").status() == 200
    expect difference(ann.patch(demo, listing(["soon", "bolt"])))
      == "+[] -[case-1,invoice-1,order-1]"
  })
}

// An older version may only start if it does no harm without the migrations that it lacks. So a new
// migration has to be counted in one of these, and in the first it has to block a rollback.
const oldest_safe = before_parent_rule
const harmless_since = 3
expect database.Migrations.steps.size == oldest_safe + harmless_since

test "whichever version made the database, only one that can't damage its demos starts on it" {
  made_by = each(0..=database.Migrations.steps.size)
  with_database(made_by, () => {
    kill()

    // A safe version doesn't open the way for an older one.
    expect starts<Version<oldest_safe>>()
    expect not starts<Version<oldest_safe - 1>>()
  })
}

test "nor does an older version start after an upgrade that stopped partway" {
  done = each(before_record_revisions + 1..database.Migrations.steps.size)
  with_database(done, autostart: false, () => {
    expect not starts<Version<before_record_revisions>>()
    expect starts<Version<before_story_needs>>() == (done <= before_story_needs)
  })
}
