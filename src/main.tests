// The server as a whole: its start, and any sequence of requests.
import server/request_search
import server/scenarios { kill, set_disk_fault, start }
import ./scene { new_company, set_up_supplier, with_server }

with scenarios

test "a server whose labels are up to date starts on a full disk" {
  with_server(() => {
    company = new_company()
    pie = company.add_menu().pie
    company.approve(pie)
    kill()
    set_disk_fault(:full, optional: true)
    start([])
    expect company.status(pie) == "approved"
  })
}

test "no sequence of requests breaks a rule" (seed: request_search.Seed) {
  set_time_limit(5m)
  request_search.run(with_server, seed, set_up_supplier)
}
