// What stays true while the crossings are gathered into findings.
part of findings

// Each crossing either still has its kind in `kinds`, or has been cleared and reported.
spec fn is_waiting_or_reported(
  kinds: [List<Kind?>],
  findings: [Finding],
  check: Check,
  slack: Slack,
) -> Bool {
  kinds.size == check.temperatures.size
    and (every row in kinds { row.size == check.charges.size })
    and every y in 0..check.temperatures.size {
      every x in 0..check.charges.size {
        if kinds[y][x] is none {
          is_reported(findings, check.readings[y][x], slack)
        } else {
          kinds[y][x] == kind_of(check.readings[y][x], slack)
        }
      }
    }
}

// The crossings of `region` had this kind and are now cleared, and nothing else differs.
spec fn is_taken(
  before: [List<Kind?>],
  after: [List<Kind?>],
  kind: Kind,
  region: [(Int, Int)],
) -> Bool {
  after.size == before.size
    and (every y in 0..before.size { after[y].size == before[y].size })
    and (every at in region {
      0 <= at.0 < before.size and 0 <= at.1 < before[at.0].size and before[at.0][at.1] == kind
    })
    and every y in 0..before.size {
      every x in 0..before[y].size {
        if region.has((y, x)) { after[y][x] is none } else { after[y][x] == before[y][x] }
      }
    }
}
