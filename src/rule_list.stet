// The rules that every change to the saved rows has to keep. rules.stet has the test for each.
part of state

pub State is saved_state.Stored {
  keeps_members = true
  keeps_jobs = true
  staff_role = Role.coordinator.rank()  // The lowest rank for an export that takes `Staff`.

  // This runs after every change, and if a rule is broken, nothing is saved. Each `proved require`
  // also has `stet prove` show that no mutation can break its rule.
  fn rules(before: State, after: State, edit tx: saved_state.Tx) {
    // A new table won't compile until it's listed here. Give it a rule in rules.stet.
    State { names: _, stations: _, slots: _, commands: _, last_command_id: _, notes: _ } = after

    tx.guard_rule(
      "only a coordinator sets someone else's name",
      rules.may_set_names(before, after, tx),
    )

    kept_network = tx.keeps_rule(
      "only a coordinator changes stations and slots",
      rules.may_change_network(before, after, tx),
    )
    proved require kept_network

    tx.guard_rule("stations' names differ", rules.new_station_names_differ(before, after))
    tx.guard_rule("a slot never changes", rules.slots_are_unedited(before, after))
    tx.guard_rule("an antenna's slots never overlap", rules.new_slots_are_apart(before, after))

    kept_owners = tx.keeps_rule(
      "only its operator or a coordinator changes a command",
      rules.may_change_commands(before, after, tx),
    )
    proved require kept_owners

    tx.guard_rule(
      "only its operator or a coordinator changes a note",
      rules.may_change_notes(before, after, tx),
    )

    kept_notices = tx.keeps_rule(
      "nobody else changes a command's slots without leaving its operator a notice",
      rules.changes_leave_notices(before, after, tx),
    )
    proved require kept_notices

    kept_unread = tx.keeps_rule(
      "only its operator clears an unsent command's notice",
      rules.notices_stay(before, after, tx),
    )
    proved require kept_unread

    tx.guard_rule("nobody fills the book", rules.new_commands_are_within_limit(before, after))
    tx.guard_rule("a command ticks a slot only once", rules.new_ticks_differ(before, after))

    kept_sent =
      tx.keeps_rule("a sent command never changes", rules.sent_commands_stay(before, after))
    proved require kept_sent

    kept_sending = tx.keeps_rule(
      "a command is sent in a slot of its own that has begun",
      rules.sent_slots_were_reserved(before, after, tx),
    )
    proved require kept_sending

    kept_outages = tx.keeps_rule(
      "only a coordinator marks a command as sent where the station was down throughout",
      rules.may_send_in_outages(before, after, tx),
    )
    proved require kept_outages

    kept_time = tx.keeps_rule(
      "nobody reserves a slot that has begun",
      rules.new_reservations_are_ahead(before, after, tx),
    )
    proved require kept_time

    tx.guard_rule(
      "nobody reserves at a station that's down",
      rules.new_reservations_are_up(before, after, tx),
    )

    tx.guard_rule(
      "nobody reserves a backup that's in use",
      rules.new_backups_are_unused(before, after, tx),
    )

    tx.guard_rule(
      "no outage passes a backup that has begun to another command",
      rules.begun_backups_stay(before, after, tx),
    )

    // Only the tests that break a rule on purpose skip this proof.
    if not tx.skips_proof {
      proved require if before.is_safe() { after.is_safe() }
      proved require if before.is_safe() and before.slots_carry_one_command() {
        after.slots_carry_one_command()
      }

      proved require if before.is_safe() and before.notes_match_commands() {
        after.notes_match_commands()
      }

      proved require if before.stations_match_keys() { after.stations_match_keys() }
    }
  }

  // A new release also tests these on the rows that it starts with.
  fn invariants(before: State, after: State, edit checks: saved_state.Checks) {
    checks.guard_rule("reservations fit together", rules.reservations_fit_together(before, after))
    checks.guard_rule(
      "a command's slots are in the book",
      rules.reserved_slots_are_real(before, after) and rules.held_slots_stay(before, after),
    )

    checks.guard_rule(
      "a note belongs to its command's operator",
      rules.notes_match_commands(before, after),
    )
    checks.guard_rule("a station is saved under its id", rules.stations_match_keys(before, after))
  }
}
