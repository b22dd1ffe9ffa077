import system { FakeDisk }

with Fs, Disk, FileInfo, FileControl = FakeDisk.new()

type Source = option | file | missing_file

test "every mark counts, however it's given, and any file that can't be read is an error" (
  sources: List<Source>,
) {
  var words = List<Text>(), expected = Set<Text>()
  for number, source in sources {
    mark = "fd {number}"
    expected.add(mark)
    if source is :file { Fs.files["{number}.marks"] = copy mark.bytes }
    words.extend(
      if source is :option { ["--intended", mark] } else { ["--intended-file", "{number}.marks"] }
    )
  }

  words.extend(["inspect", "1"])
  Env.args.answer_next(words.map(word => system.any_setting(word)))
  options = cli.read<Options>("inherit-audit")
  if sources.has(:missing_file) {
    expect read_marks(options) fails io.Error { reason: :missing, .. }
  } else {
    expect Set.of(read_marks(options).map(mark => mark.text)) == expected
  }
}
