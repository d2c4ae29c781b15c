// The association's rules, once they've been checked, and the lookups that a request needs.
import ./block_index { BlockIndex }
import ./item_index { ItemIndex }
import ./promises
import ./questions { Options }
import ./rules_file { Mistake, RulesFile }
import ./sorters
import ./stickers { Shop }

// A request sorts every case that its item could be, so this bounds the work that it takes.
const max_cases = 4096

// Each id in `file` refers to something, and each wording has every language.
pub type Rulebook {
  pub readonly file: RulesFile,
  pub readonly shop: Shop,
  items: ItemIndex,
  blocks: BlockIndex,
}
  claim @file.defines_its_categories()
  claim @file.has_no_blank_wording()
  claim @shop.prices == @file.stickers.values().map(sticker => sticker.yen)
  claim @items.indexes(@file)
  claim @blocks.indexes(@file)

fn shop_for(file: RulesFile) -> Shop {
  prices = file.stickers.values().map(sticker => sticker.yen)
  shop = Shop(prices, file.fees.map(fee => Size(fee.yen)).max() else 0)
  for at, fee in file.fees {
    if not shop.can_make(fee.yen) {
      fail Mistake { message: "fee {at + 1}: the stickers can't add up to {fee.yen} yen" }
    }
  }

  shop
}

fn Rulebook.check_cases(self, item_id: Str) {
  var cases = 1
  for options in @trusted_options(item_id) {
    cases *= options.size
    if cases > max_cases {
      fail Mistake { message: "item {item_id}: its details have over {max_cases} combinations" }
    }
  }
}

pub fn Rulebook.new(take file: RulesFile) -> Rulebook {
  file.check()
  book = Rulebook { items: ItemIndex(file), blocks: BlockIndex(file), shop: shop_for(file), file }

  for id, _ in book.file.items { book.check_cases(id) }
  book
}

// Returns the id of the item that has this name.
pub fn Rulebook.find_item(self, name: Str) -> Text? {
  claim every id: Text { (result == id) == item_index.is_name_of(@file, name, id) }

  // A name that's typed as the file has it finds its own item, whatever else sounds like it.
  claim every id, item in @file.items {
    if name == id or item.also.has(name) or any _, each in item.name { each == name } {
      result == id
    }
  }

  @items.find(name)
}

// Returns the ids of the items to offer for a name that finds none. The last is for anything else.
pub fn Rulebook.suggest_items(self, name: Str) -> List<Text> {
  closest = @items.closest(name)
  unlisted = @file.unlisted_item else return closest
  closest.filter(id => id != unlisted) + [unlisted]
}

// Returns the id of the area that this block is in.
pub fn Rulebook.find_area(self, block: Str) -> Text? {
  claim every id: Text { (result == id) == block_index.is_block_of(@file, block, id) }

  // A block that's typed as the file has it finds its own area.
  claim every id, area in @file.areas {
    if area.blocks.has(block) { result == id }
  }

  proof block_index.every_block_is_indexed(@blocks, @file)
  @blocks.find_area(block)
}

fn Rulebook.trusted_options_for(self, item_id: Str, detail_id: Str) -> Options {
  claim @file.details.has(detail_id)
  claim every at: Size {
    result.has(at)
      == (@file.details[detail_id].options.keys().get(at) is some(id)
        and promises.is_trusted(@file, item_id, detail_id, id))
  }

  detail = @file.details[detail_id]
  if @file.items[item_id].details.get(detail_id) is some(listed) {
    return sorters.option_positions(@file, detail_id, listed)
  }

  if detail.usually is some(usual) { return sorters.option_positions(@file, detail_id, [usual]) }
  sorters.option_positions(@file, detail_id, detail.options.keys())
}

// Returns what each detail is taken on trust to be, before the resident has said anything.
pub fn Rulebook.trusted_options(self, item_id: Str) -> List<Options> {
  claim result.size == @file.details.size
  claim every place, detail_id in @file.details.keys() {
    every at: Size {
      result[place].has(at)
        == (@file.details[detail_id].options.keys().get(at) is some(id)
          and promises.is_trusted(@file, item_id, detail_id, id))
    }
  }

  @file.details.map((id, _) => @trusted_options_for(item_id, id))
}
