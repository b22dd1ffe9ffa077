// Short ways to write descriptors and families in tests.
import ./process { Descriptor, FileId, Kind, Lock, OpenState, Target }

// An open file, whose inode number is also its name.
pub fn file(
  number: Int,
  inode: Int,
  offset: Int = 0,
  flags: Int = 1,
  lock: Lock? = none,
) -> Descriptor {
  state = OpenState { flags, offset, lock }
  Descriptor {
    number,
    target: Target { file: FileId { device: 1, inode }, mount: 1, kind: :file },
    path: "/files/{inode}",
    first: state,
    latest: state,
  }
}

// A descriptor for something that has no name, such as a pipe.
pub fn object(number: Int, inode: Int, kind: Kind, flags: Int = 1) -> Descriptor {
  plain = file(number, inode, flags: flags)
  Descriptor { ..plain, target: Target { ..plain.target, kind }, path: none }
}
