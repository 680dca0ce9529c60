// The past is limited by the disk, and not by memory. This repeats each kind of work that leaves
// the present no larger, until what it left behind would have filled a small server's memory.
import exec
import json { Json }
import web
import ./driver {
  add_test, check_history, check_removals, define_test_type, for_each_page, in_parallel, log_in,
  send, set_field, start, waive,
}

// The server asks for eight times the size of its program. About 75 MB of this is free for rows.
const memory = "128M"

const protocol = "a".repeat(99_000)
const rounds = 1_000

fn edit_a_field(api: web.Client) {
  add_test(api, "edited", protocol)
  for n in 0..rounds { set_field(api, "edited", "run", "{n + 2}") }
}

fn change_variants(api: web.Client) {
  send(api, "PUT", "/variants/clinic", `{'title':'Clinic pump'}`, 200)
  add_test(api, "moved", protocol)
  for n in 0..rounds {
    variant = if n % 2 == 0 { "clinic" } else { "home" }
    send(api, "PATCH", "/items/moved", "\{'variants':['{variant}']}", 200)
  }
}

fn delete_items(api: web.Client) {
  for n in 0..rounds {
    add_test(api, "deleted{n}", protocol)
    send(api, "DELETE", "/items/deleted{n}", "", 204)
  }
}

// Each link is removed with as many unreviewed fields as it can have, whose names take 6 KB.
fn remove_links(api: web.Client) {
  names = List.filled_by(50, n => "'{n.zero_pad(64)}'")
  fields = names.map(name => "{name}:\{}").join(",")
  send(api, "PUT", "/item-types/wide", "\{'fields':\{{fields}}}", 200)
  ids = List.filled_by(32, n => "wide{n}")
  for id in ids {
    send(api, "POST", "/items", "\{'id':'{id}','item_type':'wide','variants':['home']}", 201)
  }

  watches = "\{'from':[{names.join(",")}],'to':[{names.join(",")}]}"
  for round in 0..16 {
    link_type = "type{round}"
    send(
      api,
      "PUT",
      "/link-types/{link_type}",
      "\{'from':'wide','to':'wide','watches':{watches}}",
      200,
    )
    for_each_pair(ids, (from, to) => {
      send(api, "POST", "/links", "\{'link_type':'{link_type}','from':'{from}','to':'{to}'}", 201)
    })

    values = names.map(name => "{name}:'{round}'").join(",")
    for id in ids {
      send(api, "PATCH", "/items/{id}", "\{'fields':\{{values}}}", 200)
    }

    for_each_pair(ids, (from, to) => send(api, "DELETE", "/links/{link_type}/{from}/{to}", "", 204))
  }
}

fn for_each_pair(ids: [Text], f: fn(Str, Str)) {
  in_parallel(ids.size, n => {
    for other in ids.filter(id => id != ids[n]) { f(ids[n], other) }
  })
}

const removed_by_hand = 16 * 32 * 31
const spoke_count = 500
const move_count = 300

// The ids are as long as they can be.
fn hub(n: Int) -> Text { "hub{(n % 2).zero_pad(61)}" }

// The same links go back and forth between two items.
fn move_links(api: web.Client) {
  link_type = "a".repeat(64)
  send(api, "PUT", "/link-types/{link_type}", `{'from':'test','to':'test','watches':{}}`, 200)
  for n in 0..2 { add_test(api, hub(n), "a") }
  in_parallel(spoke_count, n => {
    id = n.zero_pad(64)
    add_test(api, id, "a")
    send(api, "POST", "/links", "\{'link_type':'{link_type}','from':'{id}','to':'{hub(0)}'}", 201)
  })

  for n in 0..move_count {
    send(api, "POST", "/items/{hub(n)}/move-links", "\{'replacement':'{hub(n + 1)}'}", 200)
  }
}

const reason = "a".repeat(2_000)
const waiver_count = 50_000

// Each caller has a failed test of its own, whose link it waives and withdraws over and over.
fn end_waivers(api: web.Client) {
  send(api, "PUT", "/link-types/repeats", `{'from':'test','to':'test','watches':{}}`, 200)
  step = `{'link':'repeats','backward':true,'requires':{'result':'pass'},'every':true}`
  send(api, "PUT", "/chains/repeated", "\{'start':'test','steps':[{step}]}", 200)
  add_test(api, "original", "a")
  in_parallel(50, n => {
    id = "repeat{n}"
    add_test(api, id, "a")
    send(api, "POST", "/links", "\{'link_type':'repeats','from':'{id}','to':'original'}", 201)
    for _ in 0..waiver_count / 50 {
      send(api, "DELETE", "/waivers/{waive(api, "repeats", id, "original", 1, reason)}", "", 204)
    }
  })
}

data Waiver { reason: Text, status: Text }
data Waivers is Json { waivers: List<Waiver> }

fn check_waivers(api: web.Client) {
  var seen = 0
  for_each_page<Waivers>(api, "/waivers?limit=500", page => {
    seen += page.waivers.count(given => given == Waiver { reason, status: "ended" })
  })

  if seen != waiver_count { panic("{seen} waivers read back, and not {waiver_count}") }
}

fn has_protocol(entry: driver.Revision) -> Bool { entry.fields.get("protocol") == protocol }

fn main() {
  var server = start(memory)
  api = log_in()
  define_test_type(api)
  edit_a_field(api)
  change_variants(api)
  delete_items(api)
  remove_links(api)
  move_links(api)
  end_waivers(api)

  _ = exec.stop(server, :kill, 0s)
  server = start(memory)
  check_history(api, "edited", rounds + 1, entry => {
    has_protocol(entry) and (entry.revision == 1 or entry.fields.get("run") == "{entry.revision}")
  })

  check_history(api, "moved", rounds + 1, has_protocol)
  for n in 0..rounds {
    check_history(api, "deleted{n}", 2, entry => has_protocol(entry) == (entry.revision == 1))
  }

  check_removals(api, "", removed_by_hand + move_count * spoke_count, (n, removal) => {
    if n < removed_by_hand { return removal.status == "suspect" }
    removal.status == "current" and removal.to == hub((n - removed_by_hand) / spoke_count)
  })

  check_waivers(api)
  set_field(api, "edited", "result", "fail")
  _ = exec.stop(server, :kill, 0s)
}
