// Works out the reply to a request.
import ./protocol { Answer, Reply, Request }
import ./rulebook { Rulebook }

pub fn advise(book: Rulebook, request: Request) -> Reply {
  item = book.items.get(request.item) else return :unknown_item
  :answer(Answer { category: item.category })
}
