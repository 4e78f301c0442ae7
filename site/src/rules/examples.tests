import ./building { audit_of }

fn branches_and_marks(scene: Scene) -> (Int, Int) {
  audit = audit_of(scene)
  (audit.branches.size, audit.marks.size)
}

expect branches_and_marks(blank()) == (1, 0)
expect branches_and_marks(north_gate()) == (3, 1)
expect branches_and_marks(vault()) == (4, 0)
