import ./catalog { forceps }

// Returns the forceps' memory with two bytes replaced, and a checksum to match.
fn altered(at: Int, value: u16) -> Memory {
  var memory = encode(forceps())
  memory.store_le16(at, value)
  memory.store_le32(checksum_at, checksum(memory))
  memory
}

test "the format, worked by hand" {
  memory = encode(forceps(serial: 0x0403_0201))
  expect memory[..8] == ['W', 'R', 'S', '1', 1, 2, 3, 4]
  expect memory[8..20] == [10, 0, 100, 0, 220, 0, 0x90, 1, 0x90, 1, 0xf4, 1]
  expect memory[20..28] == [0xb0, 0xad, 1, 0, 0, 0x71, 2, 0]
  expect memory[28..36] == [0xb8, 0x0b, 0, 0, 0x10, 0x27, 0, 0]
  expect memory[78..92] == [0, 0xf4, 0, 0xf0, 0, 8, 0x80, 0x38, 1, 0, 0x90, 0x5f, 1, 0]
  expect decode(memory) == forceps(serial: 0x0403_0201)
}

test "decoding undoes encoding, unless the settings contradict each other" (tool: Tool) {
  if tool.contradiction() is some(setting) {
    expect decode(encode(tool)) fails :bad_setting(found) and found == setting
  } else {
    expect decode(encode(tool)) == tool
  }
}

test "a blank memory isn't a tool" {
  expect decode([each(u8(0), 0xff); memory_size]) fails :unknown_format
}

test "any flipped bit in the description is caught" {
  for at in 4..checksum_at + 4 {
    for bit in 0..8 {
      var memory = encode(forceps())
      memory[at] ^= u8(1) << bit
      expect decode(memory) fails :bad_checksum
    }
  }
}

test "a setting that's out of range is named" {
  expect decode(altered(8, 65)) fails :bad_setting(:rated_uses)
  expect decode(altered(10, 19)) fails :bad_setting(:torques)
  expect decode(altered(16, 10_001)) fails :bad_setting(:flex)
  expect decode(altered(18, 0)) fails :bad_setting(:max_step)
  expect decode(altered(each(22, 26), 5)) fails :bad_setting(:travel)
  expect decode(altered(each(28, 32), 0)) fails :bad_setting(:stretch)
  expect decode(altered(each(44, 48), 5)) fails :bad_setting(:cable_limits)
}

test "torques have to be spaced apart" {
  expect decode(altered(12, 200)) succeeds
  expect decode(altered(12, 199)) fails :bad_setting(:torques)
  expect decode(altered(14, 330)) succeeds
  expect decode(altered(14, 329)) fails :bad_setting(:torques)
}

test "settings that a sound tool couldn't meet are refused" {
  expect Tool { ..forceps(), max_travel: 100 * degree }.contradiction() == :travel
  expect Tool { ..forceps(), max_stretch: 2 * degree }.contradiction() == :stretch

  // A cable would be paid out to its back stop, or until it went slack.
  expect Tool { ..forceps(), min_travel: 89 * degree }.contradiction() == :cable_limits
  expect Tool { ..forceps(), flex: 700 }.contradiction() == :cable_limits

  // A cable would be pulled harder than it was proved.
  var strained = Tool { ..forceps(), flex: 600 }
  expect strained.contradiction() is none
  strained.cables[3].max_pull = 210 * degree
  expect strained.contradiction() == :cable_limits
}

test "a cable that may be too stiff to test is refused" {
  expect Tool { ..forceps(), min_stretch: 750 }.contradiction() is none
  expect Tool { ..forceps(), min_stretch: 749 }.contradiction() == :stretch

  // From slack to the pretension is a fifteenth of the stretch here, which is 0.2 degrees.
  var strong = Tool {
    ..forceps(),
    torques: Torques { pretension: 100, proof: 1600, overload: 2400 },
  }

  expect strong.contradiction() is none
  strong.min_stretch -= 1
  expect strong.contradiction() == :stretch
}
