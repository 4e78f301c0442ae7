import ./building { audit_of }

fn branches_and_missing_defaults(scene: Scene) -> (Int, Int) {
  audit = audit_of(scene)
  (audit.branches.size, audit.missing.size)
}

expect branches_and_missing_defaults(blank()) == (1, 0)
expect branches_and_missing_defaults(north_gate()) == (3, 1)
expect branches_and_missing_defaults(vault()) == (4, 0)
