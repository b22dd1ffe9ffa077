// A finding is one thing that seems to have been inherited, with all the processes that carry it.
import ./evidence { Evidence }
import ./family { Member, MemberId }
import ./process { Descriptor, Folder, Protocol }
import ./signals { SignalSet, Treatment }

pub type Item =
  | descriptor(Descriptor)
  | connections(Protocol, address: Text, count: Int)  // Several that were joined, after any marks.
  | signals(Treatment, SignalSet)
  | folder(Folder)

// Returns true if the part of the process that could have this item was read.
pub fn Item.is_visible_in(self, member: Member) -> Bool {
  match self {
    :descriptor(_) | :connections(_, _, _) | :folder(_) => member.files is not none
    :signals(_, _) => member.signals is not none
  }
}

pub type Role =
  | origin           // Nothing suggests that it inherited the item.
  | heir             // It seems to have inherited the item by accident.
  | intended         // It would be an heir, but the author has marked the item as intended.
  | standard_stream  // It has the item as a standard stream, and those are meant to be passed on.

pub data Carrier {
  member: MemberId,
  number: Int? = none,       // The descriptor. A process with two copies is a carrier twice.
  source: MemberId? = none,  // The nearest ancestor that has the item. Without one, the trail ends.
  evidence: Evidence? = none,
  role: Role = :origin,
  has_lock: Bool = false,  // Its own descriptor holds a lock, whatever the top of the trail does.
  has_busy_lock: Bool = false,  // It was seen with one that kept changing, and so doesn't count.
}

// The carriers are in the family's order, so the first is at the top of a trail.
pub data Finding { item: Item, carriers: List<Carrier> }

pub fn Finding.has_heir(self) -> Bool { @carriers.any(carrier => carrier.role is :heir) }

pub fn Finding.is_about_lock(self) -> Bool {
  (@item is :descriptor(held) and held.strongest_lock() is not none)
    or @carriers.any(carrier => carrier.has_lock or carrier.has_busy_lock)
}

pub fn Finding.heirs(self) -> List<Carrier> { @carriers.filter(carrier => carrier.role is :heir) }

// Returns the finding as it was before any marks.
pub fn Finding.unmarked(self) -> Finding {
  var finding = copy self
  for edit carrier in finding.carriers {
    if carrier.role is :intended { carrier.role = :heir }
  }

  finding
}

// Says that there's nothing better than thin evidence against any heir.
pub spec fn Finding.is_all_thin(self) -> Bool {
  every carrier in @carriers {
    if carrier.role is :heir and carrier.evidence is some(found) { found.confidence is :thin }
  }
}

pub spec fn Finding.times_listing(self, member: Int, number: Int) -> Int {
  @carriers.count(carrier => carrier.member == member and carrier.number == number)
}

// Counts how often these findings list one descriptor of one member.
pub spec fn times_listed(found: [Finding], member: Int, number: Int) -> Int {
  found.sum(finding => finding.times_listing(member, number))
}

// Returns the findings that are worth reporting.
pub fn with_heirs(found: [Finding]) -> List<Finding> {
  claim result.size + found.count(finding => not finding.has_heir()) == found.size
  claim every who: Int, number: Int {
    times_listed(result, who, number) <= times_listed(found, who, number)
  }

  found.filter(finding => finding.has_heir())
}

pub spec fn Finding.lists_no_descriptor(self) -> Bool {
  every carrier in @carriers { carrier.number is none }
}
