import system { FakeDisk }

with Fs, Disk, FileInfo, FileControl = FakeDisk.new()

const three = [
  Site { id: "a", x: 1, y: -2, value: 3, kind: "home" },
  Site { id: "b", x: 4, y: -5, value: 6, kind: "shop" },
  Site { id: "c", x: 7, y: -8, value: 9, kind: "farm" },
]

fn save_all(sites: [Site], block_bytes: Int) {
  io.save_with("sites", add => {
    write(add, block_bytes, keep => for each_site in sites { keep(each_site) })
  })
}

fn read_all() -> List<Site> {
  file = open(".") else panic("it was saved")
  var sites = List<Site>()
  file.each(each_site => sites.push(each_site))
  sites
}

test "sites read back as they were saved, if their total fits" (sites: List<Site>, block: u8) {
  var total = i128(0)
  for each_site in sites { total += i128(each_site.value) }
  if total > i128(Int.max_value()) {
    expect save_all(sites, Int(block) + 1) fails TooMuchValue {}
    expect open(".") is none
  } else {
    save_all(sites, Int(block) + 1)
    expect read_all() == sites
  }
}

test "any flipped bit, any cut and any addition is noticed" {
  save_all(three, 1)
  whole = copy Fs.files["sites"]
  for at in 0..whole.size {
    for bit in 0..8 {
      Fs.files["sites"] = whole
      Fs.files["sites"][at] ^= u8(1 << bit)
      expect read_all() fails Damaged { .. }
    }

    Fs.files["sites"] = copy whole[..at]
    expect read_all() fails Damaged { .. }
  }

  Fs.files["sites"] = whole + [0]
  expect read_all() fails Damaged { .. }
}

test "a block that's missing as a whole is noticed" {
  save_all(three, 1)
  block_size = 16 + bytes.encode(three[0]).size
  start = signature.size + each(0..3) * block_size
  Fs.files["sites"].remove_range(start, start + block_size)
  expect read_all() fails Damaged { .. }
}

test "a damaged size is noticed before any memory is set aside for it" {
  save_all(three, 1)
  Fs.files["sites"][signature.size] += 1
  var position = first_block, block = List<u8>()
  expect position.read(io.open("sites"), Fs.files["sites"].size, edit block) fails Damaged { .. }
  expect block.is_empty()
}

test "a file that's cut short after it was opened is noticed" {
  save_all(three, 1)
  sites = open(".") else panic("it was saved")
  io.open_to_write("sites").resize(each(0..sites.end.offset))
  expect sites.verify() fails Damaged { .. }
}

test "an open file that's overwritten in place by another of the same size is noticed" {
  var revalued = copy three
  revalued[1].value += 1
  save_all(revalued, 1)
  backup = copy Fs.files["sites"]
  save_all(three, 1)
  sites = open(".") else panic("it was saved")
  io.open_to_write("sites").write_at(0, backup)
  expect sites.verify() fails Damaged { .. }
}

type SmallValue = Int where 0 <= it <= 2

fn worth(values: [SmallValue; 3]) -> List<Site> {
  List.filled_by(3, index => Site { ..three[index], value: values[index] })
}

test "an open file gives the sites that it had, or fails" (
  had: [SmallValue; 3],
  other: [SmallValue; 3],
  block: u8,
) {
  save_all(worth(other), Int(block) + 1)
  backup = copy Fs.files["sites"]
  save_all(worth(had), Int(block) + 1)
  sites = open(".") else panic("it was saved")

  // The other version is copied over it, a byte at a time.
  for at, byte in backup {
    io.open_to_write("sites").write_at(at, [byte])
    var seen = List<Site>()
    sites.each(each_site => seen.push(each_site)) catch Damaged(_) {
      expect other != had
      continue
    }

    expect seen == worth(had)
  }
}
