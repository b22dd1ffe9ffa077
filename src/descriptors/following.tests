import ../descriptor_trails { trace }
import ../kernel
import ../samples { file, member, object, outline, sharing }
import ./tracing { locked, traced }

test "a chain is followed to the highest process that has it" {
  expect traced([member(none), member(0, [locked]), member(1, [locked]), member(2, [locked])])
    == ["1 heir thin, 2<1 heir strong, 3<2 heir strong"]
  pipe = object(4, 2, :pipe)
  expect traced([member(none), member(0, [pipe]), member(1, [pipe])])
    == ["1 origin, 2<1 heir strong"]
}

test "a trail passes over a process that has closed its copy, or can't be read" {
  between = each(member(0), Member { ..member(0), files: none })
  expect traced([member(none, [locked]), between, member(1, [locked])])
    == ["0 origin, 2<0 heir strong"]
}

test "standard streams are meant to be inherited, unless they hold a lock" {
  output = object(1, 2, :pipe)
  expect traced(sharing([output])).is_empty()
  expect traced([member(none, [output]), member(0, [output]), member(1, [object(7, 2, :pipe)])])
    == ["0 origin, 1<0 standard_stream strong, 2<1 heir strong"]
  expect traced([member(none, [locked]), member(0, [Descriptor { ..locked, number: 0 }])])
    == ["0 origin, 1<0 heir strong"]
}

test "workers that each open the same file aren't blamed" {
  expect traced([
    member(none, [file(3, 1, offset: 9)]),
    member(0, [file(3, 1)]),
    member(0, [file(3, 1)]),
  ]).is_empty()
}

test "two opens of one file are two findings" {
  both = [file(3, 1, offset: 9), file(4, 1, offset: 70)]
  expect traced([member(none, both), member(0, both[..1]), member(0, both[1..])])
    == ["0 origin, 1<0 heir likely", "0 origin, 2<0 heir likely"]
}

const nonblocking = 0o4000

// Returns the descriptor as it reads if it's nonblocking at one reading, both or neither.
fn switched(held: Descriptor, at_first: Bool, at_latest: Bool) -> Descriptor {
  var seen = held
  if at_first { seen.first.flags |= nonblocking }
  if at_latest { seen.latest.flags |= nonblocking }
  seen
}

test "a socket is found, and only once, while the daemon switches it to nonblocking and back" {
  socket = object(3, 1, :socket, flags: 2)
  later = member(0, [switched(socket, true, true)])
  expect traced([member(none, [socket]), later]) == ["0 origin, 1<0 heir strong"]
  expect traced([member(none, [socket]), member(0, [socket]), later, later]).size == 1
}

test "switching sockets or pipes between any two readings changes no finding" (
  steps: List<kernel.Step>,
  switches: [Bool; 16],
  are_pipes: Bool,
) {
  var steady = Family.new(), busy = Family.new(), readings = 0
  for original in kernel.run(steps).family().members {
    var calm = original, switching = original
    for at, held in original.files?.descriptors else [] {
      if held.target.kind is not :socket { continue }
      var end = held
      if are_pipes { end.target.kind = :pipe }
      if edit calm.files is some(files) { files.descriptors[at] = end }
      if edit switching.files is some(files) {
        files.descriptors[at] = switched(end, switches[readings % 16], switches[readings % 16 + 1])
      }

      readings += 2
    }

    _ = steady.add(calm)
    _ = busy.add(switching)
  }

  expect outline(trace(busy)) == outline(trace(steady))
}

test "whoever opens a standard stream by name, under any number, adds no finding" (
  steps: List<kernel.Step>,
  numbers: [u8?; 8],
) {
  plain = kernel.run(steps).family()
  stream = each(object(0, 5, :pipe, flags: 0), object(1, 5, :pipe), object(2, 5, :pipe))
  var reopening = Family.new()
  for id, original in plain.members {
    var opener = original
    if edit opener.files is some(files) {
      files.descriptors.push(stream)
      if numbers[id % 8] is some(number) {
        flags = stream.latest.flags | 0o100000
        files.descriptors.push(object(1000 + Int(number) % 3, 5, :pipe, flags))
      }
    }

    _ = reopening.add(opener)
  }

  expect outline(trace(reopening)) == outline(trace(plain))
}

test "a pipe that was opened by name is still a leak where it isn't a standard stream" {
  log = object(3, 5, :pipe, flags: 0o100001)
  expect traced([member(none, [object(1, 5, :pipe), log]), member(0, [object(1, 6, :pipe), log])])
    == ["0 origin, 1<0 heir strong"]
}
