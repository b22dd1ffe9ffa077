import ./samples { family_of, orphaned, outline, working_in }

fn traced(members: [Member]) -> List<Text> { outline(trace(family_of(members))) }

test "a folder is traced to the process that moved there" {
  expect traced([working_in(none, 1, "/a"), working_in(0, 2, "/b"), working_in(1, 2, "/b")])
    == ["1 origin, 2<1 heir likely"]
}

test "folders are compared by inode and not by name" {
  expect traced([working_in(none, 1, "/srv"), working_in(0, 2, "/srv")]).is_empty()
  expect traced([working_in(none, 1, "/srv"), working_in(0, 1, "/mnt/srv")]).size == 1
}

test "the root folder is fine, and so is one that workers were sent to" {
  expect traced([working_in(none, 1, "/"), working_in(0, 1, "/")]).is_empty()
  expect traced([working_in(none, 1, "/"), working_in(0, 2, "/b"), working_in(0, 2, "/b")])
    .is_empty()
}

test "an orphan's folder is thin evidence" {
  expect traced([working_in(none, 1, "/a"), orphaned(working_in(0, 1, "/a"))])
    == ["0 origin, 1<0 heir thin"]
}
