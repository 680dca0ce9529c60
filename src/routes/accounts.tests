import server/scenarios { kill, start }
import ../scenes { add_person, hire, log_in, try_login, with_server }

with scenarios

test "only the admin adds people, and their accounts survive a crash" {
  with_server(() => {
    admin = log_in("admin")
    ann = hire(admin, "ann", "regulatory")
    expect add_person(ann, "bo", "reviewer").status() == 403
    expect add_person(admin, "ann", "reviewer").status() == 409
    expect add_person(admin, "bo", "boss").status() == 400

    kill()
    start([])
    expect try_login("ann", "ann+password").status() == 200
    expect try_login("ann", "wrong+password").status() == 401
    expect try_login("bo", "bo+password").status() == 401
  })
}
