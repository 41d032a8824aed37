// Who came in a period. A visit runs from an arrival to the entry that next leaves the person away.
import json { Json }
import sql { Row }
import server/db { Tx }
import ./access { Director }
import ./entries { Action }
import ./guardians { Guardian }
import ./periods { Span }
import ./stays { Stay }
import ./steps { Kind }

// A visit with whose it is, before its seconds are counted.
data VisitRow is Row {
  id: Int,
  name: Text,
  arrived_at: Moment,
  left_at: Moment?,
  left_by: Action?,
  guardian_id: Int?,
  guardian_name: Text?,
  corrected: Bool,
}

// The children's visits that overlap a period, or the adults', and their stays within it.
pub type Visits { rows: List<VisitRow>, stays: List<Stay> }

pub fn during(edit tx: Tx, director: Director, kind: Kind, period: Span) -> Visits {
  Visits { stays: stays.during(edit tx, kind, period), rows: find(edit tx, director, kind, period) }
}

// By person, and then oldest first.
fn find(edit tx: Tx, director: Director, kind: Kind, period: Span) -> List<VisitRow> {
  if period.is_empty() { return [] }
  is_theirs = stays.is_theirs(kind)

  // A person's arrivals and exits alternate, so each arrival's visit ends at the next of these.
  at_the_door =
    access.entries().where("action in ('arrival', 'pickup', 'unauthorized_exit', 'departure')")
  tx.all<VisitRow>("""
    select person.id, person.name, visit.arrived_at, visit.left_at, visit.left_by,
      guardian.id as guardian_id, guardian.name as guardian_name,
      exists (
        select 1 from {access.entries_with_voided(director)}
        where {is_theirs} and entry.at between visit.arrived_at and coalesce(visit.left_at, 'infinity')
          and (entry.added_in is not null or entry.voided_in is not null)) as corrected
    from {stays.everyone(kind)} person cross join lateral (
      select action, at as arrived_at, lead(at) over later as left_at,
        lead(action) over later as left_by, lead(guardian_id) over later as guardian_id
      from (
        (select * from {at_the_door} where {is_theirs} and at < {period.start} order by at desc limit 1)
        union all
        select * from {at_the_door} where {is_theirs} and at >= {period.start} and at < {period.end}
        union all
        (select * from {at_the_door} where {is_theirs} and at >= {period.end} order by at limit 1)
      ) run window later as (order by at)
    ) visit
    left join {access.guardians()} on guardian.id = visit.guardian_id
    where visit.action = 'arrival' and visit.arrived_at < {period.end}
      and (visit.left_at is null or visit.left_at > {period.start})
    order by person.id, visit.arrived_at
    """)
}

pub data Visit {
  arrived_at: Moment,
  left_at: Moment?,
  left_by: Action?,
  guardian: Guardian?,
  seconds: Int,
  corrected: Bool,
}

pub Visit is Json { writes_null = true }

pub data Attendee is Json { id: Int, name: Text, seconds: Int, visits: List<Visit> }

pub fn Visits.attendees(self) -> List<Attendee> {
  by_person = @stays.group_by(stay => stay.id)
  @rows.chunks_by(one => one.id).map(own => {
    visits = own.map(one => one.visit(by_person.get(one.id) else []))
    Attendee {
      id: own[0].id,
      name: own[0].name,
      seconds: visits.sum(visit => visit.seconds),
      visits,
    }
  })
}

fn VisitRow.visit(self, own_stays: [Stay]) -> Visit {
  var counted = 0s
  for stay in own_stays {
    if @includes(stay.span.start) and stay.counts_as is not :overdue(_) {
      counted += stay.span.end - stay.span.start
    }
  }

  Visit {
    arrived_at: @arrived_at,
    left_at: @left_at,
    left_by: @left_by,
    guardian: @guardian(),
    seconds: counted.seconds(),
    corrected: @corrected,
  }
}

fn VisitRow.includes(self, at: Moment) -> Bool {
  @arrived_at <= at and not (@left_at is some(end) and end <= at)
}

fn VisitRow.guardian(self) -> Guardian? {
  Guardian { id: try @guardian_id, name: try @guardian_name }
}
