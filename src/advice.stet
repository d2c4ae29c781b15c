// Works out the reply to a request.
import time { Timestamp }
import ./calendar
import ./protocol { Answer, Collection, Named, Refusal, Reply, Request }
import ./rulebook { Rulebook }

// A request whose block and item have been recognized.
type Inquiry { book: read Rulebook, area_id: Text, item_id: Text, language: Text, now: Moment }

fn Inquiry.item(self) -> Named {
  Named { id: @item_id, name: @book.file.items[@item_id].name[@language] }
}

fn Inquiry.collection(self, category_id: Str) -> Collection? {
  schedule = try @book.schedule(@area_id, category_id)
  date = try schedule.next_collection(@now)
  cutoff = Timestamp.of(schedule.cutoff_on(date))
  holidays = @book.file.holidays_for(@area_id, category_id)
    .filter(holiday => schedule.is_explained_by(holiday.change, date, @now))
  Collection {
    date,
    weekday: calendar.weekday_of(date),
    put_out_by: cutoff.format_with_offset(calendar.utc_offset_hours * 60),
    holidays: holidays.map(holiday => holiday.name[@language]),
  }
}

fn Inquiry.answer(self, category_id: Str) -> Answer {
  category = @book.file.categories[category_id]
  Answer {
    item: @item(),
    category: Named { id: category_id, name: category.name[@language] },
    method: category.method,
    collection: @collection(category_id),
  }
}

pub fn advise(book: Rulebook, request: Request, now: Moment) -> Reply {
  language = book.language_for(request.language)
  area_id = book.find_area(request.block)
    else return :error(Refusal { code: :unknown_block, message: "the rules don't list this block" })
  item_id = book.find_item(request.item) else return :unknown_item
  inquiry = Inquiry { book, area_id, item_id, language, now }
  :answer(inquiry.answer(book.file.items[item_id].category))
}
