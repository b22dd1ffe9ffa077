// Draws a finding's chain as a tree, with look-alike siblings on one line.
import printf
import ./blame { Culprit }
import ./chain
import ./family { Family, MemberId }
import ./findings { Carrier, Finding, Role }

const max_listed_pids = 4

// Names some processes, as in "worker (101)" or "worker x40 (101, 102, 103, 104, ...)".
pub fn name_group(family: Family, ids: [MemberId]) -> Text {
  names = Set.of(ids.map(id => printf.replace_control_chars(family.members[id].status.name)))
  pids = ids.first_items(max_listed_pids).map(id => "{family.members[id].status.pid}")
  count = if ids.size > 1 { " x{ids.size}" } else { "" }
  more = if ids.size > max_listed_pids { ", ..." } else { "" }
  "{names.keys().join("/")}{count} ({pids.join(", ")}{more})"
}

type Tree {
  notes: Map<MemberId, Text>,  // What to say about each process that's drawn.
  // How many descriptors each has of joined connections. It's not in the notes, so siblings can
  // fold.
  counts: Map<MemberId, Int>,
  children: Map<MemberId, List<MemberId>>,
  folds_siblings: Bool,
}

pub fn draw(
  family: Family,
  finding: Finding,
  culprit: Culprit,
  folds_siblings: Bool,
) -> List<Text> {
  var tree = Tree {
    notes: notes_for(family, finding, culprit),
    counts: Map(),
    children: Map(),
    folds_siblings,
  }

  if finding.item is :connections(_, _, _) {
    for carrier in finding.carriers { tree.counts.increment(carrier.member) }
  }

  var roots = List<MemberId>(), lines = List<Text>()
  for id in tree.notes.keys().sorted() {
    if family.parent_of(id) is some(parent) and tree.notes.has(parent) {
      tree.children.get_or_insert(parent, []).push(id)
    } else {
      roots.push(id)
    }
  }

  for group in tree.group(family, roots) { tree.draw_group(family, group, "", "", edit lines) }
  lines
}

// Returns what to say about each process in the chain.
fn notes_for(family: Family, finding: Finding, culprit: Culprit) -> Map<MemberId, Text> {
  var notes = Map<MemberId, Text>()
  for id, own in finding.carriers.group_by(carrier => carrier.member) {
    notes[id] = if finding.item is :connections(_, _, _) {
      verdict_on(own.max_by(carrier => gravity(carrier.role)) else panic("a group isn't empty"))
    } else {
      own.map(carrier => describe(carrier)).join("; ")
    }
  }

  for id in chain.members(family, finding, culprit) {
    if notes.has(id) { continue }
    is_visible = finding.item.is_visible_in(family.members[id])
    notes[id] = if is_visible { "doesn't have it now" } else { "couldn't be read" }
  }

  notes
}

fn describe(carrier: Carrier) -> Text {
  holding = if carrier.number is some(number) { "fd {number}" } else { "has it" }
  holding + verdict_on(carrier)
}

// Returns the words that follow what a process holds.
fn verdict_on(carrier: Carrier) -> Text {
  found = carrier.evidence else return ""
  match carrier.role {
    :intended => ", marked as intended"
    :standard_stream => ", a standard stream"
    :origin | :heir => ", {found.confidence.name}: {found.clues.map(clue => clue.text).join(", ")}"
  }
}

table gravity(role: Role) -> Int {
  :heir            => 3
  :intended        => 2
  :standard_stream => 1
  :origin          => 0
}

// Says how many descriptors of joined connections each of these processes has, if it has any.
fn Tree.counted(self, group: [MemberId]) -> Text {
  counts = group.filter_map(id => @counts.get(id))
  (some(fewest), some(most)) = (counts.min(), counts.max()) else return ""
  "{if fewest < most { "{fewest} to " } else { "" }}{most.with_noun("descriptor", "descriptors")}"
}

fn Tree.group(self, family: Family, ids: [MemberId]) -> List<List<MemberId>> {
  if not @folds_siblings { return ids.map(id => [id]) }
  var groups = Map<(Text, Text, Bool), List<MemberId>>()
  for id in ids {
    member = family.members[id]
    groups.get_or_insert((member.status.name, @notes[id], member.is_orphan), []).push(id)
  }

  groups.values()
}

fn Tree.draw_group(
  self,
  family: Family,
  group: [MemberId],
  branch: Str,
  indent: Str,
  edit lines: List<Text>,
) {
  orphan = if family.members[group[0]].is_orphan { ", orphaned" } else { "" }
  lines.push("{branch}{name_group(family, group)}{orphan}: {@counted(group)}{@notes[group[0]]}")

  var children = List<MemberId>()
  for id in group {
    if @children.get(id) is some(own) { children.extend(own) }
  }

  below = @group(family, children)
  for position, next in below {
    (fork, stem) = if position == below.size - 1 { ("└─ ", "   ") } else { ("├─ ", "│  ") }
    @draw_group(family, next, "{indent}{fork}", "{indent}{stem}", edit lines)
  }
}
