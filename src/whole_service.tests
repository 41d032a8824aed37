// Compares the whole service with src/plain_model.tests.
import keys
import server/scenarios
import ./center { with_open_center }
import ./model_checks
import ./model_events { Event }

with scenarios
with Keys, keys.KeyChecks = center.fake_keys()

// At most 24 events can't reach April, so each child has at most one more month to complete.
type Events = List<Event> where it.size <= 24

fn play_all(events: [Event]) {
  with_open_center(_ => {
    var model = model_events.open_model()
    opening: List<Event> = [:step(:baby, :go(1)), :step(:toddler, :go(2)), :step(:twin, :go(2))]
    for event in opening + events { model_events.play(edit model, event) }
    model_checks.expect_agreement(model)
  })
}

test "the service agrees with the model after each event, and about each past moment" (
  events: Events,
) {
  set_time_limit(5m)
  play_all(events)
}

// Generated events seldom build on each other like this.
test "the service agrees with the model over three days of birthdays and corrections" {
  play_all([
    :step(:climber, :go(2)),  // Refused, as he's 11 months old.
    :hours_pass,
    :step(:climber, :go(2)),  // Still refused.
    :hours_pass,
    :step(:climber, :go(2)),
    :toggle_birth_date,  // The twin is now 11 months old, so the Bears are short.
    :step(:ann, :depart),
    :step(:baby, :leave(2)),
    :step(:ann, :depart),
    :toggle_guardian(1, 2),
    :correct(:baby, void: 0, add: (0, :leave(2))),  // That guardian had been revoked by then.
    :correct(:baby, void: 0, add: (4, :leave(2))),
    :correct(:ann, void: none, add: (7, :go(2))),
    :correct(:ann, void: 2, add: none),  // Her move can't be the first entry of her shift.
    :step(:bo, :leave(1)),
    :hours_pass,  // The twin turns one, and the Bears have enough adults again.
    :step(:ann, :go(2)),
    :step(:bo, :leave(1)),
    :step(:bo, :depart),
    :toggle_table,
    :correct(:bo, void: 0, add: none),
    :crash,
    :step(:bo, :go(2)),
    :everyone_goes(1),
  ])
}

test "the service agrees with the model as shifts run out, and are corrected" {
  play_all([
    :half_a_shift_passes,
    :step(:baby, :leave(1)),
    :step(:ann, :go(2)),
    :step(:bo, :leave(1)),
    :half_a_shift_passes,  // Ann is now overdue in spite of her move, and Bo in spite of his break.
    :step(:bo, :go(2)),
    :step(:eldest, :go(2)),
    :everyone_goes(1),
    :toggle_table,
    :step(:twin, :leave(1)),
    :correct(:ann, void: none, add: (0, :go(1))),  // A correction may still move her.
    :step(:bo, :depart),
    :step(:bo, :go(2)),
    :step(:bo, :go(1)),  // Refused, as Bo alone counts.
    :correct(:bo, void: 0, add: none),
    :correct(:bo, void: 0, add: none),  // With his departure void too, he's overdue again.
    :step(:bo, :go(2)),
    :step(:ann, :depart),
  ])
}

test "the service agrees with the model about a child who is taken without authority" {
  play_all([
    :step(:baby, :leave(3)),  // Refused, as that guardian isn't authorized.
    :step(:baby, :slip_out),  // The desk has no such route.
    :correct(:baby, void: none, add: (1, :leave(3))),  // It can't pass for a pickup afterward.
    :correct(:baby, void: none, add: (2, :slip_out)),
    :step(:baby, :leave(1)),  // She's gone already.
    :step(:baby, :go(1)),
    :step(:baby, :leave(3)),              // The exit authorized nobody.
    :correct(:baby, void: 1, add: none),  // Without the exit, she would have arrived twice.
    :correct(:baby, void: none, add: (0, :slip_out)),
    :step(:ann, :depart),
  ])
}

test "the service agrees with the model as last days pass, and are moved" {
  play_all([
    :authorize(1, 3, last_day: -1),  // Refused, as it's past.
    :authorize(1, 3, last_day: 0),
    :authorize(2, 3, last_day: 0),
    :authorize(2, 3, last_day: none),
    :authorize(3, 1, last_day: 2),
    :hours_pass,
    :hours_pass,
    :step(:baby, :leave(3)),  // Refused, as it's now the next day.
    :step(:toddler, :leave(3)),
    :authorize(2, 3, last_day: -1),  // Refused, because of that pickup.
    :correct(:toddler, void: 0, add: none),
    :authorize(2, 3, last_day: -1),
    :correct(:toddler, void: none, add: (3, :leave(3))),  // It can't be put back.
    :toggle_guardian(1, 3),
    :correct(:baby, void: none, add: (2, :leave(3))),  // That's between two authorizations.
    :step(:baby, :leave(3)),
    :authorize(1, 3, last_day: 0),
  ])
}
