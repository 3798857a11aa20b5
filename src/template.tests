import system { FakeDisk }

test "UTF-16 tags are found at the edges of the chunks that are searched"
    with Fs, Disk, FileInfo, FileControl = FakeDisk.new() {
  at = each(sniffed_bytes, searched_bytes, 2 * searched_bytes) + each(-4..=2)
  var contents = List.filled(at + 4 + each(0, 1, 100), u8(' '))
  (contents[0], contents[1]) = (0xff, 0xfe)
  for i, byte in "\{\u{0}\{\u{0}".bytes { contents[at + i] = byte }

  Fs.files["a"] = contents
  if at % 2 == 0 {
    expect read_text_to_fill(io.open("a")) fails UnfillableTags {}
  } else {
    expect read_text_to_fill(io.open("a")) is none
  }
}
