// The households that subscribe to the generator.
import error
import json { Json }
import sql { Row }
import server/db { Page, Tx }
import server/http { Created }
import server/row
import server/row_ids { Id }
import server/verbs { Verbs }
import ./access { Bearer, Households, Operator, User }
import ./inputs { Name, Paging }
import ./power { Amps, Reading }

pub fn add_routes(edit router: http.Router<Bearer>) {
  router.read("GET /households", list_households)
  router.change("POST /households", add_household)
  router.query("GET /households/:id", find_household)
  router.change("PATCH /households/:id", change_household)
}

// The first bill counts from `opening_reading`, and each later one from the bill before it.
pub data Household is Json, Row {
  id: Id<Households>,
  name: Name,
  address: Name,
  amps: Amps,
  opening_reading: Reading,
}

data Filter is http.Query { search: Name? = none }

fn list_households(user: User, filter: Filter, paging: Paging) -> Page<Household> {
  var rows = access.households(user)
  if filter.search is some(words) {
    rows = rows.where("name || ' ' || address ilike '%' || {db.escape_like(words)} || '%'")
  }

  db.page<Household>(rows, "id", paging.page())
}

pub fn find_household(user: User, edit tx: Tx, id: Id<Households>) -> Household {
  error.found(tx.find<Household>(access.households(user), id))
}

data Details is Json { name: Name, address: Name, amps: Amps, opening_reading: Reading }

fn add_household(operator: Operator, edit tx: Tx, new: Details) -> Created<Household> {
  Created(row.required(tx.execute_one<Household>("""
    insert into {access.all_households(operator)} (name, address, amps, opening_reading)
    values ({new.name}, {new.address}, {new.amps}, {new.opening_reading})
    returning *
    """)))
}

fn change_household(
  operator: Operator,
  edit tx: Tx,
  id: Id<Households>,
  patch: http.Patch<Details>,
) -> Household {
  rows = access.all_households(operator)
  before = error.found(tx.find<Household>(rows, id))
  Details { name, address, amps, opening_reading } = patch.applied_to(Details {
    name: before.name,
    address: before.address,
    amps: before.amps,
    opening_reading: before.opening_reading,
  })

  if opening_reading != before.opening_reading { check_not_billed(operator.as_user(), edit tx, id) }

  after = Household { id, name, address, amps, opening_reading }
  tx.save(rows, before, after)
  after
}

fn check_not_billed(user: User, edit tx: Tx, id: Id<Households>) {
  if tx.one<Text>("select month from {access.bills(user)} where household_id = {id} limit 1")
      is not none {
    fail error.conflict(
      "To change that household's opening reading, delete or withdraw its bills first.",
      code: "already_billed",
    )
  }
}
