// The director's ratio tables. Each applies from when it's set until the next one is, and all are
// kept, so that a past moment is judged by the table of its day.
import error
import json { Json }
import sql { Row }
import server/db { Tx }
import server/verbs { Verbs }
import ./access { AnyStaff, Director }
import ./periods { Since, Span }
import ./ratios { Band, Ratios }
import ./whereabouts { Shortages }

pub fn add_routes(edit router: access.Router) {
  router.query("GET /ratios", show_table)
  router.change("PUT /ratios", set_table)
}

// Before the first table is set, there are no bands.
pub fn in_force(edit tx: Tx, at: Moment) -> Ratios {
  bands = tx.all<Band>("""
    select from_months, children_per_adult from {access.ratio_bands()}
    where since = (select max(since) from {access.ratio_bands()} where since <= {at})
    order by from_months
    """)
  saved_table(bands)
}

// The table at the period's start, and each that was set later in it.
pub fn during(edit tx: Tx, period: Span) -> List<Since<Ratios>> {
  var tables: List<Since<Ratios>> = [
    Since { at: period.start, value: in_force(edit tx, period.start) },
  ]
  later = tx.all<BandRow>("""
    select * from {access.ratio_bands()} where since > {period.start} and since < {period.end}
    order by since, from_months
    """)
  for rows in later.chunks_by(row => row.since) {
    tables.push(Since { at: rows[0].since, value: saved_table(rows.map(row => row.band)) })
  }

  tables
}

fn saved_table(bands: [Band]) -> Ratios {
  Ratios.of(bands) else panic("only a table that's in order is saved")
}

data Table is Json { bands: List<Band> }

fn show_table(_: AnyStaff, edit tx: Tx) -> Table {
  now = access.now(edit tx)
  Table { bands: in_force(edit tx, now).bands }
}

data BandRow is Row { since: Moment, set_by: Int, band: Band }

// The table is the law, so it's taken even if the rooms don't meet it. The reply lists those.
fn set_table(director: Director, edit tx: Tx, new: Table) -> Shortages {
  error.check(not new.bands.is_empty(), "The table needs a band.", code: "bad_table")
  ratios = Ratios.of(new.bands.sorted_by(band => band.from_months)) else fail error.bad_request(
    "Each band needs an age of its own, and can't be stricter than a younger band.",
    code: "bad_table",
  )

  office = access.take_director_turn(edit tx, director)
  (since, set_by) = (office.turn.now, office.turn.staff_id)
  _ = tx.insert_all(office.ratio_bands(), ratios.bands.map(band => BandRow { since, set_by, band }))
  whereabouts.shortages(edit tx, since)
}
