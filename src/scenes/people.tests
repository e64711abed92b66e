// Adding and removing people, and their passwords.
import tasks
import server/scenarios { anonymous, kill, start }
import ../access { Role }
import ../main { with_server }
import ./helpers { add_person, hire, log_in }

with scenarios

test "managers add and remove the people below them" {
  with_server(() => {
    (mo, wes) = (hire("mo", "manager"), hire("wes", "warehouse"))
    expect add_person(wes, "wil", "warehouse").status() == 403
    expect add_person(mo, "al", "admin").status() == 403
    expect wes.get("/people").status() == 403
    expect mo.get("/people").int_at("items.size") == 3
    cursor = mo.get("/people?limit=2").text_at("next")
    expect mo.get("/people?from={cursor}").int_at("items.size") == 1

    peer = add_person(mo, "mia", "manager").text_at("id")
    expect mo.delete("/people/{peer}").status() == 403

    id = add_person(mo, "wil", "warehouse").text_at("id")
    wil = log_in("wil")
    expect mo.delete("/people/{id}").status() == 204
    expect wil.post("/fixtures", `{"id":"F1","model":"Spot 700"}`).status() == 401
  })
}

test "someone can end the access of a person in any role, and nobody removes themselves" {
  with_server(() => {
    (remover, role) = (each(Role.all), each(Role.all))
    own_id = add_person(log_in("ada"), "sam", remover.name).text_at("id")
    id = add_person(log_in("ada"), "lee", role.name).text_at("id")
    (sam, lee) = (log_in("sam"), log_in("lee"))

    may = remover is :admin or (remover is :manager and role is :warehouse)
    expect sam.delete("/people/{id}").status() == if may { 204 } else { 403 }
    expect lee.get("/fixtures").status() == if may { 401 } else { 200 }
    expect sam.delete("/people/{own_id}").status() == 403
  })
}

test "of two admins who remove each other at once, one is left" {
  with_server(() => {
    admins = [log_in("ada"), hire("al", "admin")]
    people = admins[0].get("/people")
    expect people.text_at("items.0.name") == "ada"
    ids = [people.text_at("items.0.id"), people.text_at("items.1.id")]
    statuses = simulate(only: [], () => tasks.map_index(2, i => {
      admins[i].delete("/people/{ids[1 - i]}").status()
    }))

    expect statuses.count(status => status == 204) == 1
    expect admins.map(admin => admin.get("/people").status())
      == statuses.map(status => if status == 204 { 200 } else { 401 })
  })
}

test "the first admin can be removed by one who's added at a restart" {
  with_server(() => {
    ada = log_in("ada")
    id = ada.get("/people").text_at("items.0.id")
    kill()
    start(["ADMIN_NAME=al", "ADMIN_PASSWORD=al password"])

    expect log_in("al").delete("/people/{id}").status() == 204
    expect ada.get("/reports/parts").status() == 401

    // The old settings don't bring them back.
    kill()
    start(["ADMIN_NAME=ada", "ADMIN_PASSWORD=ada password"])
    expect anonymous().post("/login", `{"name":"ada","password":"ada password"}`).status() == 401
  })
}

test "a new password replaces the one that the manager chose" {
  with_server(() => {
    change = `{"old_password":"wes password","new_password":"only wes knows"}`
    expect hire("wes", "warehouse").put("/password", change).status() == 200
    expect anonymous().post("/login", `{"name":"wes","password":"wes password"}`).status() == 401
    expect anonymous().post("/login", `{"name":"wes","password":"only wes knows"}`).status() == 200
  })
}
