fn status_of(revision: Int, version: Int, latest_revision: Int) -> Status {
  holdup = Holdup { revision: 2, version: 5, conflict_count: 1 }
  describe(
    "ann",
    Progress { revision, version },
    each(UpgradeMode.all),
    holdup,
    latest_revision,
  ).status
}

test "conflicts are only reported while the version and the revision are the ones that had them" {
  expect status_of(1, 5, 2) == :conflicts
  expect status_of(1, 6, 2) == :merging and status_of(1, 5, 3) == :merging
  expect status_of(2, 6, 2) == :up_to_date
}

test "a clean merge is only ready while the client is manual" {
  progress = Progress { revision: 1, version: 5 }
  clean = Holdup { revision: 2, version: 5, conflict_count: 0 }
  expect describe("ann", progress, :manual, clean, 2).status == :ready
  expect describe("ann", progress, :automatic, clean, 2).status == :merging
  expect describe("ann", progress, :manual, clean, 3).status == :merging
}
