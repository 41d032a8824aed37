"""Loads a long past, for the scripts that need a center with one."""
from postgres import sql, sql_unchecked

DECEMBER = "from=2026-12-01&to=2026-12-31"
REPORTS = [f"{path}?{DECEMBER}" for path in ["/attendance", "/lapses", "/rooms/1/log"]]


def load_entries(query):
    """Saves the query's rows as entries, in the order of the columns below.

    They may be added in correction 1, and be picked up by guardian 1. The database's checks are off, as
    they'd take minutes, and the entries' foreign keys stay off.
    """
    no_keys = ", ".join(
        f"drop constraint entry_{column}_fkey"
        for column in ["child_id", "staff_id", "room_id", "guardian_id", "recorded_by", "added_in"])
    sql_unchecked("entry", f"""
        insert into guardian (name) values ('Mae');
        insert into correction (staff_id, reason, made_at, made_by) values (1, 'Paper records', now(), 1);
        alter table entry {no_keys};
        select setseed(0);
        insert into entry (child_id, staff_id, action, room_id, guardian_id, at, recorded_by, added_in) {query};
        analyze staff, child, entry
        """)


def load_weekdays(children, adults, as_steps=False):
    """Three years of weekdays, to December 2026.

    Each year has its own children, and each adult takes three breaks a day. The entries are a
    correction's, or else look like the desk's own.
    """
    sql(f"""
        insert into room (name) select n from generate_series(1, 10) n;
        insert into staff (name, role) select 'Teacher', 'teacher' from generate_series(1, {adults});
        insert into child (name, born_on) select 'Kid', '2022-06-01' from generate_series(1, {children * 4})
        """)
    load_entries(f"""
        select c, s, action, case when action in ('arrival', 'break_end') then coalesce(c, s) % 10 + 1 end,
          case when action = 'pickup' then 1 end, day + (hour + random()) * interval '1 hour' as at,
          1, {'null' if as_steps else 1}
        from generate_series(timestamptz '2023-12-01Z', '2026-12-31Z', '24 hours') day join (
          select id, null::bigint, 2023 + (id - 1) / {children}, step.*
          from child, (values ('arrival', 14), ('pickup', 22)) step
          union all
          select null, id, null, case when h = 13 then 'arrival' when h = 20 then 'departure'
            when h % 2 = 0 then 'break_start' else 'break_end' end, h
          from staff, generate_series(13, 20) h where id > 1
        ) daily (c, s, year, action, hour) on year is null or year = extract(year from day)
        where extract(isodow from day) < 6 order by at
        """)
