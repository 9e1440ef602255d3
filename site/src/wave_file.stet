// Writes sound as a WAV file, in stereo at 16 bits.

const bytes_per_frame = 4

pub fn encode(left: [F32], right: [F32], sample_rate: u32) -> List<u8> {
  require left.size == right.size

  data_size = u32(left.size * bytes_per_frame)
  var file = List<u8>()
  file.extend("RIFF")
  file.put_le32(36 + data_size)
  file.extend("WAVEfmt ")
  file.put_le32(16)  // The size of this chunk.
  file.put_le16(1)   // Plain samples.
  file.put_le16(2)   // Two channels.
  file.put_le32(sample_rate)
  file.put_le32(sample_rate * bytes_per_frame)
  file.put_le16(bytes_per_frame)
  file.put_le16(16)  // The bits in a sample.
  file.extend("data")
  file.put_le32(data_size)
  for i in 0..left.size {
    file.put_le16(quantize(left[i]))
    file.put_le16(quantize(right[i]))
  }

  file
}

fn quantize(sample: F32) -> u16 {
  u16.wrap((F64(sample) * 32767.0).round().to_int_clamped(-32767, 32767))
}

test "a file has its header, and then the two channels in turn" {
  file = encode([1.0, 0.0], [-2.0, 0.5], 8000)
  expect file.size == 52 and file.le32(4) == 44 and file.le32(24) == 8000 and file.le32(40) == 8
  expect file[44..] == [0xff, 0x7f, 0x01, 0x80, 0x00, 0x00, 0x00, 0x40]
}
