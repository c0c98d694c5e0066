// How the server starts. Each other subject's tests are beside its code, and model.tests compares
// the whole server with a plain model.
import server/db { Schema }
import server/scenarios
import server/test_db
import ./desk

test "the server won't start with an admin's token that could be guessed"
    with scenarios, Keys, KeyChecks = desk.test_keys(admin: "fifteen bytes..") {
  test_db.run(main, database.Migrations.steps, autostart: false, scene: () => {
    expect scenarios.run_command("").stderr.contains("it's under 16 bytes")
  })
}
