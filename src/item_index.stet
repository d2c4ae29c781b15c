// Finds the item that a typed name stands for.
import ./names { Dictionary }
import ./rules_file { Item, Mistake, RulesFile }
import ./suggestions

pub type ItemIndex {
  dictionary: Dictionary,
  by_spelling: Map<Text, Text>,
  by_key: Map<Text, Set<Text>>,  // those that sound alike, in the file's order
}

// Whether a key or a spelling leads to an item just if it's that of one of the item's names.
pub spec fn ItemIndex.indexes(self, file: RulesFile) -> Bool {
  @dictionary == Dictionary(file.readings)
    and (every key: Text, id: Text {
      leads_to(@by_key, key, id) == item_has_key(file, @dictionary, id, key)
    })
    and every spelling: Text, id: Text {
      (@by_spelling.get(spelling) == id) == item_has_spelling(file, id, spelling)
    }
}

spec fn leads_to(index: Map<Text, Set<Text>>, key: Str, id: Str) -> Bool {
  index.get(key) is some(ids) and ids.has(id)
}

spec fn item_has_spelling(file: RulesFile, id: Str, spelling: Str) -> Bool {
  item = file.items.get(id) else return false
  names.plain_spelling(id) == spelling
    or (any _, name in item.name { names.plain_spelling(name) == spelling })
    or any name in item.also { names.plain_spelling(name) == spelling }
}

spec fn item_has_key(file: RulesFile, dictionary: Dictionary, id: Str, key: Str) -> Bool {
  item = file.items.get(id) else return false
  names.item_key(id, dictionary) == key
    or (any _, name in item.name { names.item_key(name, dictionary) == key })
    or any name in item.also { names.item_key(name, dictionary) == key }
}

// Whether `typed` sounds like the item's id or one of its names, and is either spelled like one too
// or sounds like no other item's.
pub spec fn is_name_of(file: RulesFile, typed: Str, item_id: Str) -> Bool {
  dictionary = Dictionary(file.readings)
  key = names.item_key(typed, dictionary)
  item_has_key(file, dictionary, item_id, key)
    and (item_has_spelling(file, item_id, names.plain_spelling(typed)) or every other: Text {
      other == item_id or not item_has_key(file, dictionary, other, key)
    })
}

fn all_names(id: Str, item: Item) -> List<Text> {
  claim result.has(id)
  claim every name in item.also { result.has(name) }
  claim every _, name in item.name { result.has(name) }

  item.name.values() + item.also + [id]
}

fn index_spellings(file: RulesFile) -> Map<Text, Text> {
  claim if succeeds {
    every spelling: Text, id: Text {
      (result.get(spelling) == id) == item_has_spelling(file, id, spelling)
    }
  }

  var index = Map<Text, Text>()
  for id, item in file.items {
    invariant every spelling, owner in index { item_has_spelling(file, owner, spelling) }
    invariant every spelling: Text, done: Text {
      if item_has_spelling(file, done, spelling) { _rest.has(done) or index.get(spelling) == done }
    }

    spec before = index
    listed = all_names(id, item)
    prove every name in listed { item_has_spelling(file, id, names.plain_spelling(name)) }
    for at, name in listed {
      invariant every spelling, owner in before { index.get(spelling) == owner }
      invariant every done in listed[..at] { index.get(names.plain_spelling(done)) == id }

      spelling = rules_file.checked_spelling(id, name)
      owner = index.get_or_insert(spelling, id)
      if owner != id {
        fail Mistake { message: "item {id}: {name} is also a name of {owner}" }
      }
    }
  }

  index
}

fn index_keys(file: RulesFile, dictionary: Dictionary) -> Map<Text, Set<Text>> {
  claim every key: Text, id: Text {
    leads_to(result, key, id) == item_has_key(file, dictionary, id, key)
  }

  var index = Map<Text, Set<Text>>()
  for id, item in file.items {
    invariant every key: Text, owner: Text {
      if leads_to(index, key, owner) { item_has_key(file, dictionary, owner, key) }
    }

    invariant every key: Text, done: Text {
      if item_has_key(file, dictionary, done, key) { _rest.has(done) or leads_to(index, key, done) }
    }

    spec before = index
    listed = all_names(id, item)
    prove every name in listed {
      item_has_key(file, dictionary, id, names.item_key(name, dictionary))
    }

    for at, name in listed {
      invariant every key: Text, owner: Text {
        if leads_to(index, key, owner) { item_has_key(file, dictionary, owner, key) }
      }

      invariant every key: Text, owner: Text {
        if leads_to(before, key, owner) { leads_to(index, key, owner) }
      }

      invariant every done in listed[..at] { leads_to(index, names.item_key(done, dictionary), id) }

      index.get_or_insert(names.item_key(name, dictionary), Set()).add(id)
    }
  }

  index
}

// Fails if a name is blank, or is spelled like another item's.
pub fn ItemIndex.new(file: RulesFile) -> ItemIndex {
  claim if succeeds { result.indexes(file) }

  dictionary = Dictionary(file.readings)
  ItemIndex { by_spelling: index_spellings(file), by_key: index_keys(file, dictionary), dictionary }
}

// Returns the id of the item that has this name. Its spelling decides among items that sound alike.
pub fn ItemIndex.find(self, name: Str) -> Text? {
  alike = try @by_key.get(names.item_key(name, @dictionary))
  ids = alike.keys()
  if ids is [only] { return only }
  prove ids.is_empty() or (ids[0] != ids[1] and alike.has(ids[0]) and alike.has(ids[1]))
  spelled = try @by_spelling.get(names.plain_spelling(name))
  if alike.has(spelled) { spelled } else { none }
}

// Returns the ids of all the items that sound like this name, or else of the nearest misses.
pub fn ItemIndex.closest(self, name: Str) -> List<Text> {
  key = names.item_key(name, @dictionary)
  @by_key.get(key)?.keys() else suggestions.closest_items(key, @by_key)
}
