fn stat(name: Str, flags: Int = 0x400000, threads: Int = 1, exit_signal: Int = 17) -> Text {
  "2520 ({name}) S 2518 2504 1520 0 -1 {flags} 90 0 1 0 0 0 0 0 20 0 {threads} 0 16414 2461696 162 "
    + "18446744073709551615 9441 9442 1407 0 0 0 0 6 0 0 0 0 {exit_signal} 2 0 0 0 0 0 9443 0\n"
}

test "no process's name can disturb the fields after it in stat" (name: Text) {
  for tricky in [name, "a) Z 1 (b", "{name}\n) R 7"] {
    expect parse_stat(stat(tricky))
      == Status { pid: 2520, name: tricky, parent: 2518, session: 1520, started: 16414 }
  }
}

test "stat tells forks, threads and ended processes apart" {
  expect parse_stat(stat("a", flags: 0x400040))?.has_execed == false
  expect parse_stat(stat("a", exit_signal: -1))?.is_thread == true
  expect parse_stat(stat("a", flags: 0x400004))?.has_ended == true

  // Only the first thread has ended here.
  expect parse_stat(stat("a", flags: 0x400004, threads: 2))?.has_ended == false
}

test "a thread's status gives its signals, and whether it has ended" {
  text = "Name:\tSigBlk: ff\nState:\tS (sleeping)\nThreads:\t1\nSigPnd:\t0000000000000001\n"
    + "ShdPnd:\t0000000000004000\nSigBlk:\tfffffffffffbfeff\nSigIgn:\t0000000000001000\n"
  blocked: SignalSet = 0xffff_ffff_fffb_feff
  expect parse_thread(text) == Thread {
    has_ended: false,
    signals: SignalState { blocked, blocked_somewhere: blocked, ignored: 0x1000, pending: 0x4001 },
  }

  expect parse_thread(text.replace("S (sleeping)", "Z (zombie)"))?.has_ended == true
}

fn fdinfo(extra: Str) -> DescriptorInfo {
  parse_fdinfo("pos:\t536\nflags:\t02100001\nmnt_id:\t32\nino:\t9\n{extra}")
    else panic("it's valid")
}

test "close-on-exec is kept apart from the flags that copies share" {
  expect fdinfo("") == DescriptorInfo {
    state: OpenState { flags: 0o100001, offset: 536 },
    mount: 32,
    closes_on_exec: true,
    kind: none,
  }
}

test "only locks that are inherited count" {
  expect fdinfo("lock:\t1: FLOCK  ADVISORY  WRITE 2590 fe:00:9 0 EOF\n").state.locks
    == [Lock { is_exclusive: true, taker: 2590 }]
  expect fdinfo("lock:\t1: OFDLCK ADVISORY  READ -1 fe:00:9 5 9\n").state.locks
    == [Lock { is_exclusive: false, scope: :range(5, 9) }]
  expect fdinfo("lock:\t1: OFDLCK ADVISORY  WRITE -1 fe:00:9 0 EOF\n").state.locks
    == [Lock { is_exclusive: true, scope: :range(0, Int.max_value()) }]
  expect fdinfo("lock:\t1: POSIX  ADVISORY  WRITE 2590 fe:00:9 0 EOF\n").state.locks.is_empty()
}

test "objects that share an inode are told apart" {
  expect fdinfo("eventfd-count:  0\neventfd-id: 4\n").kind == :eventfd(4)
  expect fdinfo("sigmask:\t0000000000004000\n").kind == :signalfd(0x4000)
  expect fdinfo("tty-index:\t2\n").kind == :terminal_master(2)
  expect fdinfo("tfd:  5 events: 19 data: 5  pos:0 ino:61af sdev:7\n").kind
    == :anonymous("epoll instance")
}

test "an anonymous object's details are what it watches, or how it's set" {
  epoll = "tfd:  5 events: 19 data: 5  pos:0 ino:61af sdev:7\n"
    + "tfd: 12 events: 1f data: c  pos:8 ino:f sdev:13\n"
  expect fdinfo(epoll).state.details == ["tfd 5 ino:61af sdev:7", "tfd 12 ino:f sdev:13"]
  expect fdinfo("inotify wd:1 ino:3c4a3 sdev:fe00000 mask:100 ignored_mask:0\n").state.details
    == ["inotify wd 1 ino:3c4a3 sdev:fe00000"]
  expect fdinfo("clockid: 1\nticks: 3\nit_value: (2, 71)\nit_interval: (5, 0)\n").state.details
    == ["clockid 1", "it_interval (5, 0)"]
  expect fdinfo("Pid:\t64\nNSpid:\t64\n").state.details == ["Pid 64"]
}

test "a list of children is read as process IDs, or refused" {
  expect parse_children("12 345 ") is some([12, 345])
  expect parse_children("") is some([])
  expect parse_children("12 x") is none
}

test "a file that's cut short is refused" {
  expect parse_stat(stat("a").first_bytes(each(0..120))) is none
  expect parse_thread("State:\tS\n") is none
  expect parse_fdinfo("pos:\t0\n") is none
}
