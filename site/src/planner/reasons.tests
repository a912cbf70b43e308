import ../rules/helpers { station_of }
import ./plan

fn reasons(own: Str, shelf: Str) -> List<Reason?> {
  plan.plan_for(station_of([("A", own)], shelf: shelf)).steps().map(step => step.reason)
}

const engine = PartId(1)

test "a small piece is compared with its whole module" {
  own = "Engine (100 min)\n  Pump (10 min, failed)"
  expect reasons(own, "Engine\n  Pump") == [Reason.small_piece(engine, :slower(170))]
  expect reasons(own, "Pump") == [Reason.small_piece(engine, :impossible)]
}

test "a whole module is compared with its pieces" {
  own = "Engine (10 min)\n  Pump (100 min, failed)"
  expect reasons(own, "Engine\n  Pump") == [Reason.whole_module(:slower(280))]
  expect reasons(own, "Engine\n  Other pump") == [Reason.whole_module(:impossible)]
}

test "a failed module and a lone part leave no choice to explain" {
  expect reasons("Engine (failed)\n  Pump\nFan (failed)", "Engine\n  Pump\nFan") == [none, none]
}

test "trading modules with another running machine is no alternative, as it mends nothing" {
  built = station_of([("A", "Engine\n  Pump (failed)"), ("B", "Engine\n  Pump")], shelf: "Pump")
  expect plan.plan_for(built).steps()[0].reason == Reason.small_piece(engine, :impossible)
}
