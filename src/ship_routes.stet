// The office's routes for ships and their tables.
import error
import json { Json }
import server/http { Created, Reply, Request, Response, Staff }
import server/verbs { Verbs }
import ./paging { Page, Wanted }
import ./refusals
import ./ship { NewShip, Ship }
import ./state { database }

// Tables with a row for each centimetre are far larger than any other request.
const for_tables = http.Options { max_body: 8 << 20, cpu: 5s }

pub fn add_routes(edit router: http.Router<Text>) {
  router.with(for_tables, group => group.write("POST /ships", load))
  router.read("GET /ships", list)
  router.read("GET /ships/:id", show)
}

data ShipSummary is Json { id: Text, name: Text }

fn load(
  clerk: Staff<Text>,
  request: Request,
  sent: http.Body,
  tables: http.Later<NewShip>,
) -> Response {
  // allow(mass-assignment): the clerk supplies every field of a ship.
  new = tables.read() catch e { fail refusals.of_tables(e, sent.bytes) }
  shared_ship = Frozen.of(take new.ship.value)
  database.write(request, clerk, (state, tx) => {
    id = tx.new_id()
    state.ships.insert(id, shared_ship)
    Created(ShipSummary { id, name: shared_ship.name }).respond()
  })
}

fn list(_: Staff<Text>, request: Request, wanted: Wanted) -> Page<ShipSummary> {
  database.read(request, state => {
    ships = state.ships.all()
    paging.reply(ships.page(wanted.from, wanted.limit, (id, ship) => ShipSummary {
      id,
      name: ship.name,
    }))
  })
}

fn show(_: Staff<Text>, request: Request, id: Str) -> Ship {
  database.read(request, state => error.found(state.ships.get(id)).value)
}
