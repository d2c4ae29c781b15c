// Works out the reply to a request.
import ./protocol { Answer, Named, Reply, Request }
import ./rulebook { Rulebook }

pub fn advise(book: Rulebook, request: Request) -> Reply {
  language = book.language_for(request.language)
  item_id = book.find_item(request.item) else return :unknown_item
  item = book.file.items[item_id]
  :answer(Answer {
    item: Named { id: item_id, name: item.name[language] },
    category: Named { id: item.category, name: book.file.categories[item.category].name[language] },
  })
}
