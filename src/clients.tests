fn status_of(revision: Int, version: Int, latest_revision: Int) -> Status {
  holdup = Holdup { revision: 2, version: 5, conflict_count: 1 }
  describe("ann", Progress { revision, version }, holdup, latest_revision).status
}

test "conflicts are only reported while the version and the revision are the ones that had them" {
  expect status_of(1, 5, 2) == :conflicts
  expect status_of(1, 6, 2) == :merging and status_of(1, 5, 3) == :merging
  expect status_of(2, 6, 2) == :up_to_date
}
