// These frames and their checksums were made by a separate program.
const good_status: [u8; 7] = [0x78, 0x56, 0x34, 0x12, 0x40, 0xd9, 0x1c]

const good_strain: [u8; 13] = [
  0xf0, 0xff, 0xff, 0xff, 0x79, 0x29, 0xed, 0x44, 0xfd, 0xf3, 0xfd, 0x79, 0xbc,
]

const good_angle: [u8; 8] = [0x80, 0x01, 0x00, 0x00, 0xff, 0x3f, 0x23, 0xfb]

test "each field is read from its place, with its sign" {
  expect status(good_status) == Status { timer: 0x1234_5678, queued: 64 }
  expect strain(good_strain)
    == StrainFrame { stamp: 0xffff_fff0, bending: -1_234_567, axial_force: -700, temperature: -525 }
  expect angle(good_angle) == AngleFrame { stamp: 384, angle: 65_532 }
}

fn flipped<n>(frame: [u8; n], bit: Int) -> [u8; n] {
  var damaged = frame
  damaged[bit / 8] ^= u8(1 << (bit % 8))
  damaged
}

test "any one or two flipped bits are noticed" {
  for first in 0..104 {
    expect strain(flipped(good_strain, first)) is none
    for second in 0..first {
      expect strain(flipped(flipped(good_strain, first), second)) is none
    }
  }

  for bit in 0..56 { expect status(flipped(good_status, bit)) is none }
  for bit in 0..64 { expect angle(flipped(good_angle, bit)) is none }
}

test "a bus that's stuck high or low gives no frames" {
  byte: u8 = each(0, 0xff)
  expect status([byte; 7]) is none and strain([byte; 13]) is none and angle([byte; 8]) is none
}

test "an overloaded gauge isn't believed, but one count short of that is" {
  expect strain([0x00, 0x00, 0x00, 0x00, 0xff, 0xff, 0x7f, 0x00, 0x00, 0x00, 0x00, 0x08, 0x2e])
    is none
  expect strain([0x00, 0x00, 0x00, 0x00, 0x00, 0x00, 0x80, 0x00, 0x00, 0x00, 0x00, 0x07, 0x3a])
    is none
  expect strain([
    0x00, 0x00, 0x00, 0x00, 0xfe, 0xff, 0x7f, 0x00, 0x00, 0x00, 0x00, 0x18, 0xee,
  ])?.bending == 0x7f_fffe
}

test "nor is a chip at 125.01 degrees, a lost magnet or a queue of 65" {
  expect strain([0x00, 0x00, 0x00, 0x00, 0x00, 0x00, 0x00, 0x00, 0x00, 0xd5, 0x30, 0x58, 0x60])
    is none
  expect angle([0x00, 0x00, 0x00, 0x00, 0x00, 0x40, 0x01, 0xeb]) is none
  expect angle([0x00, 0x00, 0x00, 0x00, 0x00, 0x80, 0x01, 0xbb]) is none
  expect status([0x00, 0x00, 0x00, 0x00, 0x41, 0xe4, 0x30]) is none
}
