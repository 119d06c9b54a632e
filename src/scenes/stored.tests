// Helpers that go to the scene's database, and not through the server.
import sql { Sql }
import server/db
import server/test_db

// Whether the database commits a statement that no route has checked.
pub fn is_accepted(statement: Sql) -> Bool {
  with db.Pool = db.new_pool(), db.Db = test_db.of_scene() {
    db.transaction(tx => tx.execute(db.unchecked(statement))) catch _ { return false }
  }

  true
}

pub fn everything_in_demos() -> List<List<Text?>> {
  test_db.rows("""
    select to_json(each)::text from demo each
    union all select to_json(each)::text from demo_story each
    union all select to_json(each)::text from demo_record each
    order by 1
    """)
}
