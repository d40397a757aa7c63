// main.tests has the ways that the program can end with a draft open.
import system { FakeDisk }
import tasks

with Fs, Disk, FileInfo, FileControl = FakeDisk.new()

test "drafts that are kept at the same time each get a name of their own" {
  io.save("level.txt.draft", "older")
  _ = tasks.all(() => keep_draft("level.txt", "one"), () => keep_draft("level.txt", "other"))
  drafts = ["2", "3"].map(number => io.read_text("./level.txt.draft{number}"))
  expect drafts.sorted() == ["one", "other"] and Fs.files["level.txt.draft"] == "older"
}
