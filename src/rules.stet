// The rules that every change has to follow, whichever mutation made it. If one is broken, nothing
// is saved. Each `proved require` has `stet prove` show that no mutation can break its rule.
part of state

pub State is saved_state.Stored {
  keeps_members = true
  keeps_jobs = true
  staff_role = Role.keeper.rank()  // The lowest rank for an export that takes `Staff`.

  fn rules(before: State, after: State, edit tx: saved_state.Tx) {
    // A new table won't compile until it's listed here.
    State { names, kinds, abilities, has_starter_list } = after
    is_keeper = tx.role >= Role.keeper.rank()

    only_own_name = names.all_changes(before.names, (id, _, _) => id == tx.user_id)
    tx.guard_rule("only a keeper can set someone else's name", only_own_name or is_keeper)

    is_first_start = has_starter_list and not before.has_starter_list
    list_is_untouched = kinds.all_changes(before.kinds, (_, _, _) => false)
      and abilities.all_changes(before.abilities, (_, _, _) => false)
      and has_starter_list == before.has_starter_list
    kept_list = tx.keeps_rule(
      "only a keeper changes the common list",
      list_is_untouched or is_keeper or is_first_start,
    )
    proved require kept_list
  }
}
