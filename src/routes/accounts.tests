import server/scenarios { anonymous, kill, start }
import server/two_worlds
import ../scenes { add_person, confirm_at, hire, log_in, try_login, with_server }

with scenarios

test "only the admin adds people, and their accounts survive a crash" {
  with_server(() => {
    admin = log_in("admin")
    ann = hire(admin, "ann", "regulatory")
    expect add_person(ann, "bo", "reviewer").status() == 403
    expect add_person(admin, "ann", "reviewer").status() == 409
    expect add_person(admin, "bo", "boss").status() == 400

    kill()
    start([])
    expect try_login("ann", "ann+password").status() == 200
    expect try_login("ann", "wrong+password").status() == 401
    expect try_login("bo", "bo+password").status() == 401
  })
}

test "the admin changes a person's roles, resets their password and shuts them out" {
  with_server(() => {
    admin = log_in("admin")
    ann = hire(admin, "ann", "engineer")
    path = "/people/{ann.get("/me").text_at("id")}"
    expect ann.patch(path, `{"roles":["reviewer"]}`).status() == 403
    expect admin.patch(path, `{"roles":["reviewer"]}`).status() == 200
    expect ann.get("/me").json_at("roles") == `["reviewer"]`
    expect admin.patch("/people/nobody", `{"roles":[]}`).status() == 404

    expect admin.patch(path, `{"disabled":true}`).status() == 200
    expect ann.get("/me").status() == 401
    expect try_login("ann", "ann+password").status() == 403
    expect admin.get("/people").json_at("people.1.disabled") == "true"

    expect admin.patch(path, `{"disabled":false,"password":"another password"}`).status() == 200
    expect try_login("ann", "another+password").status() == 200
  })
}

test "the admin can't shut themselves out" {
  with_server(() => {
    admin = log_in("admin")
    path = "/people/{admin.get("/me").text_at("id")}"
    expect admin.patch(path, `{"disabled":true}`).status() == 403
  })
}

// Restarts the server with this name in ADMIN_NAME.
fn start_with_admin(name: Str) {
  start(["ADMIN_NAME={name}", "ADMIN_PASSWORD={name} password"])
}

test "a new admin shuts out one who has left" {
  with_server(() => {
    former = log_in("admin")
    path = "/people/{former.get("/me").text_at("id")}"
    start_with_admin("successor")

    expect log_in("successor").patch(path, `{"disabled":true}`).status() == 200
    expect former.patch(path, `{"roles":["reviewer"]}`).status() == 401
    expect try_login("admin", "admin+password").status() == 403
  })
}

// "ann" is an engineer, whom a start with her name mustn't make an admin.
type AdminName = admin | ann | bo | cy
type Starts = List<AdminName> where it.size <= 4

test "after any starts, an admin manages earlier admins and no later one" (starts: Starts) {
  set_time_limit(120s)
  with_server(() => {
    ann = hire(log_in("admin"), "ann", "engineer")
    var admins: List<AdminName> = [:admin]
    for name in starts {
      start_with_admin(name.name)
      if name != :ann { admins.push_unique(name) }
    }

    expect ann.get("/people").status() == 403

    clients = admins.map(name => log_in(name.name))
    paths = clients.map(client => "/people/{client.get("/me").text_at("id")}")
    for at, client in clients {
      for other, path in paths {
        expect client.patch(path, `{"disabled":true}`).status()
          == if other < at { 200 } else { 403 }
      }
    }
  })
}

test "a person changes their own password" {
  with_server(() => {
    ann = hire(log_in("admin"), "ann", "engineer")
    expect ann.put("/me/password", "current_password=guess&password=a+new+password", :form).status()
      == 403
    expect ann.put("/me/password", "current_password=ann+password&password=a+new+password", :form)
        .status()
      == 200
    expect try_login("ann", "ann+password").status() == 401
    expect try_login("ann", "a+new+password").status() == 200
  })
}

test "nobody but the admin can tell which password and role another person was given" {
  set_time_limit(5m)
  two_worlds.run(with_server, worlds => {
    admin = log_in("admin")
    bo = hire(admin, "bo", "engineer")
    _ = admin.patch("/people/{admin.get("/me").text_at("id")}", `{"roles":["regulatory"]}`)
    _ = admin.put("/variants/home", `{"title":"home"}`)
    _ = admin.put("/item-types/need", `{"fields":{}}`)
    _ = admin.put("/link-types/need", `{"from":"need","to":"need","watches":{}}`)

    path = "/people/{add_person(admin, "ann", "engineer").text_at("id")}"
    _ = worlds.secretly_either(
      owner: admin,
      outsiders: [bo, anonymous()],
      () => admin.patch(path, `{"roles":["engineer"],"password":"the first secret"}`),
      () => admin.patch(path, `{"roles":["reviewer"],"password":"the other secret"}`),
    )

    // The test can't make up these requests by itself.
    _ = bo.post("/items", `{"id":"N","item_type":"need","variants":["home"]}`)
    _ = bo.post("/items", `{"id":"M","item_type":"need","variants":["home"]}`)
    expect bo.post("/links", `{"link_type":"need","from":"N","to":"M"}`).status() == 201
    _ = confirm_at(bo, "/links/need/N/M", 1, 1)
    _ = bo.post(
      "/waivers",
      `{"link_type":"need","from":"N","to":"M","variant":"home","reason":"Why","revisions":{"from":1,"to":1}}`,
    )
    for used in ["/variants/home", "/item-types/need", "/link-types/need", "/items/N"] {
      _ = bo.delete(used)
    }

    _ = bo.put("/me/password", "current_password=the+first+secret&password=a+new+password", :form)
  })
}
