import system { FakeDisk }
import ./deadline { deadline_from_now }
import ./helpers { picture_of }

with Fs, Disk, FileInfo, FileControl = FakeDisk.new()

test "the first line may be of any length, and needn't be text" {
  length = each(0, 4096, 65_536, 1 << 20) + each(0, 1, 4080, 4095, 65_520, 65_535)
  first_line = List.filled(length, u8(0xff))
  io.save("card.svg", concat([first_line, "\n<title>Follow the Hidden Key"]))
  check_not_protected("card.svg", deadline_from_now())

  io.save("card.svg", concat([first_line, each("", "\n", "<title>Follow the Hidden Key")]))
  expect check_not_protected("card.svg", deadline_from_now()) fails NotOurs { path: "card.svg" }
}

test "a file that can't be read isn't taken for a picture" {
  io.save("card.svg", "\n<title>Follow the Hidden Key")
  Fs.denied = ["card.svg"]
  expect check_not_protected("card.svg", deadline_from_now()) fails io.Error { reason: :denied, .. }
}

test "once time is up, a picture is still known, but a long first line isn't read to its end" {
  deadline = Clock.monotonic() - 1s
  io.save("card.svg", picture_of("old"))
  check_not_protected("card.svg", deadline)

  io.save("card.svg", " ".repeat(1 << 20) + picture_of("old"))
  expect check_not_protected("card.svg", deadline) fails NotOurs { .. }
}
