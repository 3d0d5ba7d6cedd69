// Files that earlier versions of the program wrote.

import codec
import server/scenarios { read_file_bytes, write_file }
import ./helpers { fossil, with_machine }

fn write_hex(path: Str, hex: Str) { write_file(path, codec.from_hex(hex) else panic("{hex}")) }

// The other tests read only what the same code wrote, so they'd miss a change in the order of cubes
// or bits that scrambled every existing store.
test "a store that the first version wrote reads the same" with scenarios {
  labels = "8350a916b5d0e381d8f465c25f1044726f636b1819c25f1045736b756c6c0cc171fc01c25f104766"
    + "65617468657206c25f1044636c61770284507fa1ac8badf8b2030305031b441ad15de99c3827"
  index = "82d173f5f26a016200010361000062000104610002610164008287ab64fa1b17302f0d82f461fcfa"
    + "00181e018287ab64fa1bfe828aaf82f461fcfa181e181a"
  blocks = "824c169e19a4026ae145e401050306000e04024a0061eaa6a99b26000000824c169e19a3026ae145"
    + "e40102000b0205484459a95509000000"

  with_machine(() => {
    write_hex("scan/labels", labels)
    write_hex("scan/index", index)
    write_hex("scan/blocks", blocks)
    expect fossil("slice z 0") == "1 1 1 1 .\n1 3 1 1 .\n. 3 . . 1\n"
    expect fossil("slice z 1") == ". . 4 . .\n. 3 . . 1\n. 3 . 1 1\n"
    expect fossil("slice z 2") == ". . 4 . .\n. 3 . . .\n. 3 . . 1\n"
    expect fossil("volumes")
      == "0\t25\trock\n1\t12\tskull\n2\t-\tmerged into 1\n3\t6\tfeather\n4\t2\tclaw\n"
    expect fossil("fold") == "folded 1 block, 0 left\n" and fossil("check").starts_with("ok")
  })
}

test "a journal that an earlier version left is still applied" with scenarios {
  labels = "8350a916b5d0e381d8f462c25f1044726f636b02c25f1045736b756c6c0084507fa1ac8badf8b218"
    + "20010201e0fa76a5c2"
  journal = "824c169e19a2026ae145e400010101440200000084ea193c69aa797cb4581f82d173f5f264006100"
    + "01610062008287ab64fa1bb42e804882f461fcfa0014008350a916b5d0e381d8f462c25f1044726f636b01c2"
    + "5f1045736b756c6c0184507fa1ac8badf8b218200102011b967cfdcf6200001117ca2f1400000000000000"

  with_machine(() => {
    write_hex("scan/labels", labels)
    write_hex("scan/journal", journal)
    expect fossil("slice z 0") == ". 1\n" and fossil("add jaw") == "2\n"
    expect read_file_bytes("scan/journal") is none and fossil("slice z 0") == ". 1\n"
  })
}
