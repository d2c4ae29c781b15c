// The association's rules.
import json { Json }

pub data Item { category: Text }
pub data Rulebook is Json { items: Map<Text, Item> }
