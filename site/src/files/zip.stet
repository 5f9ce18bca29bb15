// Packs files into a zip archive, without compressing them.
import codec
import crc

pub data Entry { name: Text, content: Text }

pub fn pack(entries: [Entry]) -> List<u8> {
  var archive = List<u8>(), index = List<u8>()
  for entry in entries {
    description = described(entry)
    index.extend("PK\u{1}\u{2}")
    index.put_le16(20)
    index.extend(description)
    index.grow_by(10, 0)  // It has no comment, disk number or attributes.
    index.put_le32(u32(archive.size))
    index.extend(entry.name)

    archive.extend("PK\u{3}\u{4}")
    archive.extend(description)
    archive.extend(entry.name)
    archive.extend(entry.content)
  }

  index_at = archive.size
  archive.extend(index)
  archive.extend("PK\u{5}\u{6}")
  archive.put_le32(0)
  archive.put_le16(u16(entries.size))
  archive.put_le16(u16(entries.size))
  archive.put_le32(u32(index.size))
  archive.put_le32(u32(index_at))
  archive.put_le16(0)
  archive
}

// The fields that come both before an entry and in the index.
fn described(entry: Entry) -> List<u8> {
  var fields = List<u8>()
  fields.put_le16(20)           // The version that's needed to read it.
  fields.put_le16(0x800)        // The name is UTF-8.
  fields.put_le16(0)            // It isn't compressed.
  fields.put_le32(0x0021_0000)  // The earliest date, so the same design gives the same bytes.
  fields.put_le32(crc.crc32(0, entry.content))
  fields.put_le32(u32(entry.content.size))
  fields.put_le32(u32(entry.content.size))
  fields.put_le16(u16(entry.name.size))
  fields.put_le16(0)
  fields
}

test "an archive is byte for byte what Python's zipfile writes" {
  expected = [
    "504b030414000008000000002100ac2a93d8020000000200000002000000c3a06869504b0304140000080000",
    "0000210000000000000000000000000004000000622fc3a9504b0102140014000008000000002100ac2a93d8",
    "0200000002000000020000000000000000000000000000000000c3a0504b0102140014000008000000002100",
    "000000000000000000000000040000000000000000000000000022000000622fc3a9504b0506000000000200",
    "020062000000440000000000",
  ]

  archive = pack([Entry { name: "à", content: "hi" }, Entry { name: "b/é", content: "" }])
  expect codec.hex(archive) == expected.join("")
}
