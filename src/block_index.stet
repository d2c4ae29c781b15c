// Finds the area that a typed block is in.
import ./blocks { Block }
import ./rules_file { Mistake, RulesFile }

data ListedBlock { block: Block, area_id: Text }

pub type BlockIndex { by_key: Map<Text, ListedBlock> }

// Whether a key leads to an area just if it's that of one of the area's blocks.
pub spec fn BlockIndex.indexes(self, file: RulesFile) -> Bool {
  every key: Text, listed: ListedBlock {
    (@by_key.get(key) == listed) == is_listed(file, key, listed)
  }
}

spec fn is_listed(file: RulesFile, key: Str, listed: ListedBlock) -> Bool {
  area = file.areas.get(listed.area_id) else return false
  listed.block.key == key and any text in area.blocks { Block(text) == listed.block }
}

// Whether `typed` is a spelling of one of the area's blocks.
pub spec fn is_block_of(file: RulesFile, typed: Str, area_id: Str) -> Bool {
  area = file.areas.get(area_id) else return false
  any text in area.blocks { Block(text).matches(Block(typed)) }
}

// Fails if a block is blank, or is listed twice in any spelling.
pub fn BlockIndex.new(file: RulesFile) -> BlockIndex {
  claim if succeeds { result.indexes(file) }

  var index = Map<Text, ListedBlock>()
  for id, area in file.areas {
    invariant every key, listed in index { is_listed(file, key, listed) }
    invariant every key: Text, done: ListedBlock {
      if is_listed(file, key, done) { _rest.has(done.area_id) or index.get(key) == done }
    }

    spec before = index
    for at, text in area.blocks {
      invariant every key, listed in before { index.get(key) == listed }
      invariant every done in area.blocks[..at] {
        index.get(Block(done).key) == ListedBlock { block: Block(done), area_id: id }
      }

      block = Block(text)
      if block.key.is_empty() { fail Mistake { message: "area {id}: a block is blank" } }
      if index.has(block.key) {
        fail Mistake { message: "area {id}: block {text} is listed twice" }
      }

      index[block.key] = ListedBlock { block, area_id: id }
    }
  }

  BlockIndex { by_key: index }
}

pub proof fn every_block_is_indexed(index: BlockIndex, file: RulesFile) {
  require index.indexes(file)

  claim every id, area in file.areas {
    every text in area.blocks {
      index.by_key.get(Block(text).key) == ListedBlock { block: Block(text), area_id: id }
    }
  }

  prove every id, area in file.areas {
    every text in area.blocks {
      is_listed(file, Block(text).key, ListedBlock { block: Block(text), area_id: id })
    }
  }
}

pub fn BlockIndex.find_area(self, block: Str) -> Text? {
  typed = Block(block)
  listed = try @by_key.get(typed.key)
  if listed.block.matches(typed) { listed.area_id } else { none }
}
