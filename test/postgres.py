"""Goes behind the routes, to the script's own database."""
import contextlib
import os
import subprocess

PSQL = ["psql", "-qAt", "-v", "ON_ERROR_STOP=1", os.environ["DATABASE_URL"]]


def sql(statements):
    """Returns any rows, one to a line."""
    return subprocess.check_output(PSQL, text=True, input=f"set client_min_messages = error; {statements}").strip()


def sql_unchecked(table, statements):
    """Runs the statements with the table's rules off, as for rows that are dated in the past."""
    sql(f"alter table {table} disable trigger user; {statements}; alter table {table} enable trigger user")


@contextlib.contextmanager
def holding(statement):
    """Holds the locks that the statement takes, and gives the id of the Postgres process that has them."""
    with subprocess.Popen(PSQL, stdin=subprocess.PIPE, stdout=subprocess.PIPE, text=True) as holder:
        print(f"begin;\n{statement} \\g /dev/null\nselect pg_backend_pid();", file=holder.stdin, flush=True)
        yield int(holder.stdout.readline())
