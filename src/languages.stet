// Which of the rules file's languages a resident is answered in.
import ./rules_file { Languages }

fn plain_tag(tag: Str) -> Text { tag.lower_ascii().replace("_", "-") }

// Chooses the language for a tag such as zh-Hant-TW: that one, zh-Hant, zh, or else the first other
// kind of zh. The file's first is for all other readers.
pub fn choose(offered: Languages, tag: Text?) -> Text {
  claim offered.has(result)

  var wanted = plain_tag(tag else return offered[0])
  listed = offered.map(plain_tag)
  while not listed.has(wanted) and wanted.find_last('-') is some(at) { wanted.truncate(at) }
  nearest = listed.find(wanted) else listed.find_where(each => each.cut('-').0 == wanted)
  offered[nearest else 0]
}
