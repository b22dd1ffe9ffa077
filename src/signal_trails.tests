import ./kernel
import ./process { Descriptor, SignalState }
import ./samples { blocking, family_of, forked, ignoring, member, object, orphaned, outline }

const term = signals.only(signals.term)
const hup = signals.only(signals.hup)

fn traced(members: [Member]) -> List<Text> { outline(merge(trace(family_of(members)))) }

test "a signal is traced as far up as it's set without a break" {
  expect traced([
    ignoring(none, hup),
    member(0),
    ignoring(1, hup),
    ignoring(2, hup),
    ignoring(3, hup),
  ]) == ["2 origin, 3<2 heir likely, 4<3 heir likely"]
}

test "what only the daemon does, or only a worker, isn't a finding" {
  expect traced([blocking(none, term), member(0)]).is_empty()
  expect traced([member(none), blocking(0, hup), ignoring(0, hup)]).is_empty()
  expect traced([blocking(none, hup), ignoring(0, hup)]).is_empty()
}

test "a whole mask in forty workers is one finding" {
  mask = ~signals.only(signals.chld)
  [finding] = merge(trace(family_of([blocking(none, mask)] + List.filled(40, blocking(0, mask)))))
    else panic("there's one finding")
  expect finding.item == :signals(:blocked, mask & ~signals.reserved_by_libc)
  expect finding.carriers.size == 41
}

test "workers that each pass a signal on make one finding, without those that don't" {
  expect traced(
    [member(none)] + List.filled(3, ignoring(0, hup)) + [ignoring(1, hup), ignoring(3, hup)]
  ) == ["1 origin, 3 origin, 4<1 heir likely, 5<3 heir likely"]
}

test "workers that can't be stopped are reported even if their parent can" {
  expect traced([member(none), blocking(0, term), blocking(0, term)])
    == ["1 heir thin, 2 heir thin"]
}

test "one thread can pass a mask on, but doesn't make a process deaf" {
  partly = SignalState { blocked_somewhere: term }
  expect traced([Member { ..member(none), signals: partly }, blocking(0, term)])
    == ["0 origin, 1<0 heir thin"]
  expect traced([blocking(none, term), Member { ..member(0), signals: partly }]).is_empty()
}

test "an ignored SIGPIPE and an orphan's signals are thin evidence" {
  pipe = signals.only(signals.pipe)
  expect traced([ignoring(none, pipe), ignoring(0, pipe)]) == ["0 origin, 1<0 heir thin"]
  expect traced([ignoring(none, hup), orphaned(ignoring(0, hup))]) == ["0 origin, 1<0 heir thin"]
}

test "a signalfd excuses a blocked signal, unless it leaked too" {
  reader = object(3, 1, :signalfd(term))
  daemon = Member { ..blocking(none, term), files: member(none, [reader]).files }
  leaked = Member { ..daemon, parent: 0 }
  own = Member { ..leaked, files: member(0, [Descriptor { ..reader, closes_on_exec: true }]).files }
  expect traced([daemon, own]).is_empty()
  expect traced([daemon, leaked]) == ["0 origin, 1<0 heir likely"]
}

test "a signalfd that a plain fork inherited isn't its own, and doesn't end a trail" {
  reader = Descriptor { ..object(3, 1, :signalfd(term)), closes_on_exec: true }
  daemon = Member { ..blocking(none, term), files: member(none, [reader]).files }
  var fork = forked(Member { ..daemon, parent: 0 })
  expect traced([daemon, fork]) == ["0 origin, 1<0 heir thin"]
  expect traced([daemon, fork, blocking(1, term)]) == ["0 origin, 1<0 heir thin, 2<1 heir likely"]

  // It plainly isn't reading this one.
  fork.signals = SignalState { blocked: term, blocked_somewhere: term, pending: term }
  expect traced([daemon, fork]) == ["0 origin, 1<0 heir likely"]
}

// Lists who is reported for which signal, leaving out those whose parent's files can't be seen.
fn charges(family: Family) -> List<Text> {
  trace(family)
    .flat_map(finding => {
      :signals(how, set) = finding.item else panic("only signals were traced")
      finding.heirs().filter_map(heir => {
        parent = try family.parent_of(heir.member)
        if family.members[parent].files is none { none } else { "{heir.member} {how.name} {set}" }
      })
    })
    .sorted()
}

test "leaking a signalfd along with the masks excuses nobody" (
  steps: List<kernel.Step>,
  closes_on_exec: Bool,
) {
  plain = kernel.run(steps).family()
  reader = Descriptor { ..object(999, 4, :signalfd(~u64(0))), closes_on_exec }
  var leaky = Family.new(), holders = Set<MemberId>()
  for id, original in plain.members {
    var heir = original
    inherits = heir.parent is some(parent)
      and holders.has(parent)
      and not (closes_on_exec and heir.status.has_execed)
    if id == 0 or inherits {
      holders.add(id)
      if edit heir.files is some(files) { files.descriptors.push(reader) }
    }

    _ = leaky.add(heir)
  }

  expect charges(leaky) == charges(plain)
}

test "forty workers that can't be stopped are one finding, though each is below its own wrapper" {
  // While a process waits in sigwait, /proc doesn't show that it blocks those signals.
  below = List.filled(40, member(0)) + List.filled_by(40, at => blocking(at + 1, term))
  expect traced([member(none)] + below).size == 1

  [finding] = trace(family_of([blocking(none, term)] + below)) else panic("there's one finding")
  expect finding.heirs().map(heir => heir.source) == List.filled(40, some(MemberId(0)))
}

test "a signal that's kept waiting is reported without the parent, if it's one that people send" {
  signal: Signal = each(1..=64)
  set = signals.only(signal)
  waiting = SignalState { blocked: set, blocked_somewhere: set, pending: set }
  deaf = Member { ..member(0), signals: waiting }
  is_sent =
    ["SIGHUP", "SIGINT", "SIGQUIT", "SIGUSR1", "SIGUSR2", "SIGTERM"].has(signals.name(signal))
  expected: List<Text> = if is_sent { ["1 heir thin, 2 heir thin"] } else { [] }
  expect traced([member(none), deaf, deaf]) == expected
  expect traced([Member { ..deaf, parent: none }]).is_empty()

  // It has to be both waiting and blocked in every thread.
  state = each(
    SignalState { ..waiting, pending: ~set },
    SignalState { ..waiting, blocked: 0 },
    SignalState { ignored: set, pending: set },
  )

  if signal != signals.term {
    expect traced([member(none), Member { ..deaf, signals: state }]).is_empty()
  }
}
