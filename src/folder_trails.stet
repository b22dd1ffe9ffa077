// Traces working folders up the family tree.
import ./evidence { Evidence }
import ./family { Family, Member }
import ./findings { Finding }
import ./parent_trails
import ./process { Folder }

pub fn trace(family: Family) -> List<Finding> {
  claim every finding in result { finding.lists_no_descriptor() }
  claim every who: Int, number: Int { findings.times_listed(result, who, number) == 0 }

  trails = parent_trails.trace(
    family,
    member => suspicious_folder(member)?.file,
    (id, matches_parent) => if matches_parent { weigh(family.members[id]) } else { none },
  )

  trails.map(carriers => {
    top = family.members[carriers[0].member]
    Finding { item: :folder(suspicious_folder(top) else panic("a carrier has one")), carriers }
  })
}

// The root folder is where a daemon is supposed to be.
fn suspicious_folder(member: Member) -> Folder? {
  folder = try member.files?.folder
  if folder.path == "/" { none } else { folder }
}

// A process could have moved to its parent's folder by itself, so the evidence is never strong.
fn weigh(member: Member) -> Evidence {
  if member.is_orphan {
    return Evidence { confidence: :thin, clues: [:same_folder, :indirect] }
  }

  Evidence { confidence: :likely, clues: [:same_folder] }
}
