// Works out the reply to a request.
part proofs/advice

import time { Date }
import ./block_index
import ./calendar { tokyo_timestamp }
import ./details { Value }
import ./item_index
import ./languages
import ./promises
import ./protocol {
  Answer, Assumption, Collection, Fee, Named, Question, Refusal, Reply, Request, StickerCount,
  Suggestions,
}
import ./questions { Options }
import ./rulebook { Rulebook }
import ./schedules
import ./sorters
import ./sorting { Case, Outcome, Sorter }
import ./stickers { Yen }

// A request whose block and item have been recognized.
type Inquiry { book: read Rulebook, area_id: Text, item_id: Text, language: Text, now: Moment }
  claim @book.file.languages.has(@language)

fn named_item(book: Rulebook, id: Str, language: Str) -> Named {
  Named { id, name: book.file.items[id].name[language] }
}

fn Inquiry.item(self) -> Named { named_item(@book, @item_id, @language) }

fn Inquiry.collection(self, category_id: Str, from: Date?) -> Collection? {
  claim promises.is_next_collection(@book.file, @area_id, category_id, @now, from, result)
  claim if result is some(collection) {
    every name in collection.holidays { promises.is_visible(name) }
  }

  schedule = try schedules.for_category(@book.file, @area_id, category_id)
  next = try schedule.next_collection(@now, from)
  date = next.date
  holidays = @book.file.holidays_for(@area_id, category_id)
    .filter(holiday => schedule.is_explained_by(holiday.change, next))
  prove every holiday in holidays { @book.file.holidays.has(holiday) }
  prove every holiday in holidays {
    holiday.name.get(@language) is some(name) and promises.is_visible(name)
  }

  Collection {
    date,
    weekday: calendar.weekday_of(date),
    put_out_by: tokyo_timestamp(schedule.cutoff_on(date)),
    book_by: schedule.deadline_for(date).map(deadline => tokyo_timestamp(deadline)),
    holidays: Set.of(holidays.map(holiday => holiday.name[@language])),
  }
}

fn Inquiry.fee(self, yen: Yen) -> Fee {
  claim result.yen == yen and promises.is_paid_exactly(@book.file, @language, result)
  claim every each in result.stickers { promises.is_visible(each.name) }

  kinds = @book.file.stickers.entry_list()
  counts = @book.shop.purchases(yen).map(purchase => StickerCount {
    id: kinds[purchase.kind].key,
    name: kinds[purchase.kind].value.name[@language],
    count: purchase.count,
  })

  Fee { yen, stickers: counts }
}

spec fn Inquiry.is_outcome_of(self, case: Case, outcome: Outcome) -> Bool {
  outcome.category == promises.category_of(@book.file, @area_id, @item_id, case)
    and outcome.fee == promises.fee_of(@book.file, @area_id, @item_id, case)
    and outcome.instructions.strictly_sorted((a, b) => a < b)
    and every at: Size {
      outcome.instructions.has(at)
        == sorters.needs(@book.file, @area_id, @item_id, @language, case, at)
    }
}

fn Inquiry.answer(self, outcome: Outcome, from: Date?, take assumed: List<Assumption>) -> Answer {
  claim promises.is_item(@book.file, @item_id, @language, result.item)
  claim result.category.id == outcome.category and result.assumed == assumed
  claim result.fee?.yen == outcome.fee
  claim if every each in assumed { promises.is_detail_visible(each.text, each.options) } {
    promises.is_answer_visible(result)
  }

  claim if result.fee is some(fee) { promises.is_paid_exactly(@book.file, @language, fee) }
  claim if any case: Case { @is_outcome_of(case, outcome) } {
    promises.is_answer_as_written(@book.file, @language, result)
  }

  claim promises.is_next_collection(
    @book.file, @area_id, outcome.category, @now, from, result.collection,
  )
  claim every case: Case, text: Text {
    if @is_outcome_of(case, outcome) {
      result.steps.has(text)
        == promises.is_told(@book.file, @area_id, @item_id, @language, case, text)
    }
  }

  prove every step in @book.file.steps {
    if step.text.get(@language) is some(text) {
      sorters.has_first_alike(@book.file, text, @language)
    }
  } by {
    if step.text.get(@language) is some(text) {
      sorters.some_step_is_first(@book.file, text, @language)
    }
  }

  category = @book.file.categories[outcome.category]
  Answer {
    item: @item(),
    category: Named { id: outcome.category, name: category.name[@language] },
    method: category.method,
    steps: outcome.instructions.map(at => @book.file.steps[at].text[@language]),
    collection: @collection(outcome.category, from),
    fee: outcome.fee.map(yen => @fee(yen)),
    assumed,
  }
}

fn Inquiry.question(self, position: Size) -> Question {
  claim promises.is_item(@book.file, @item_id, @language, result.item)
  claim @book.file.details.keys().get(position) == result.detail
  claim promises.is_detail_as_written(
    @book.file, @language, result.detail, result.text, result.options,
  )
  claim promises.is_detail_visible(result.text, result.options)

  detail_id = @book.file.details.keys()[position]
  detail = @book.file.details[detail_id]
  Question {
    item: @item(),
    detail: detail_id,
    text: detail.question[@language],
    options: detail.options.map((id, option) => Named { id, name: option.name[@language] }),
  }
}

fn Inquiry.assumption(self, position: Size, trusted: Options) -> Assumption {
  claim @book.file.details.keys().get(position) == result.detail
  claim promises.is_detail_visible(result.text, result.options)
  claim if @are_trusted(result.detail, trusted) {
    promises.is_assumption_as_written(@book.file, @item_id, @language, result)
  }

  Question { detail, text, options, .. } = @question(position)
  taken = trusted.sorted().map(at => options[at].id)
  prove every at in trusted { taken.has(options[at].id) } by { prove trusted.sorted().has(at) }
  prove every at, id in @book.file.details[detail].options.keys() { options[at].id == id }
  Assumption { detail, text, options, taken }
}

// Returns the details that weren't sent, and whose ruled-out options could change the outcome.
fn Inquiry.assumptions(
  self,
  known: Map<Text, Value>,
  sorter: Sorter,
  possible: [Options],
  outcome: Outcome,
) -> List<Assumption> {
  proved require @is_modeled_by(known, sorter, possible)
  proved require every case: Case {
    if questions.is_possible(case, possible) { sorter.outcome(case) == outcome }
  }

  claim promises.are_the_assumptions(@book.file, @area_id, @item_id, @language, known, result)
  claim every each in result { promises.is_detail_visible(each.text, each.options) }

  ids = @book.file.details.keys()
  option_counts: List<Size> = @book.file.details.map((_, detail) => detail.options.size)
  prove every position, id in ids {
    promises.is_worth_telling(@book.file, @area_id, @item_id, @language, known, id)
      == (not known.has(id) and any option in 0..option_counts[position] {
        questions.overturns(sorter, possible, position, option)
      })
  } by {
    if not known.has(id) {
      overturning_is_worth_telling(self, known, sorter, possible, position, id)
    }
  }

  relied_on = questions.relied_on(sorter, possible, outcome, option_counts)
  positions = relied_on.filter(position => not known.has(ids[position]))

  // The filter drops only what was sent. Without this step, the next one takes a long search.
  prove every position, id in ids {
    if relied_on.has(position) and not known.has(id) { positions.has(position) }
  }

  assumed = positions.map(position => @assumption(position, possible[position]))
  prove every position, id in ids {
    positions.has(position)
      == promises.is_worth_telling(@book.file, @area_id, @item_id, @language, known, id)
  }

  prove every at, position in positions { assumed[at].detail == ids[position] }
  assumed
}

// The resident can see the item, so what they say replaces what its entry says.
fn Inquiry.possible_options(self, known: Map<Text, Value>) -> List<Options> {
  claim succeeds == promises.are_understood(@book.file, known)
  claim if succeeds {
    result.size == @book.file.details.size and every place, id in @book.file.details.keys() {
      known.has(id) or @are_trusted(id, result[place])
    }
  }

  claim if succeeds {
    every case: Case {
      questions.is_possible(case, result) == promises.could_be(@book.file, @item_id, known, case)
    }
  }

  var possible = @book.trusted_options(@item_id)
  for id, value in known {
    invariant possible.size == @book.file.details.size
    invariant every place, each in @book.file.details.keys() {
      every at: Size {
        possible[place].has(at)
          == (@book.file.details[each].options.keys().get(at) is some(option_id)
            and if known.get(each) is some(said) and not _rest.has(each) {
              promises.means(@book.file.details[each], said, option_id)
            } else {
              promises.is_trusted(@book.file, @item_id, each, option_id)
            })
      }
    }

    position = @book.file.details.keys().find(id)
      else fail Refusal { code: :bad_detail, message: "there's no detail called {id}" }
    option = @book.file.details[id].position_of(value)
      else fail Refusal { code: :bad_detail, message: "{id} has no such option" }
    possible[position] = [option]
  }

  possible
}

fn Inquiry.reply(self, known: Map<Text, Value>, from: Date?) -> Reply {
  claim promises.keeps_rules(@book.file, @area_id, @item_id, @language, known, @now, from, result)
  claim promises.shows_no_blank(result)

  possible = @possible_options(known) catch refusal { return :error(refusal) }
  sorter = sorters.for_item(@book.file, @area_id, @item_id, @language)
  match questions.decide(sorter, possible) {
    :settled(outcome) => {
      prove every case: Case {
        if promises.could_be(@book.file, @item_id, known, case) { @is_outcome_of(case, outcome) }
      }

      :answer(@answer(outcome, from, @assumptions(known, sorter, possible, outcome)))
    }
    :ask(detail) => {
      question = @question(detail)
      proof matters_to_the_resident(self, known, sorter, possible, detail, question.detail)
      :question(question)
    }
  }
}

pub fn advise(book: Rulebook, request: Request, now: Moment) -> Reply {
  // A request for a listed block and item gets a reply that keeps rules 1 to 5, 7 and 8 for them.
  claim every area_id: Text, item_id: Text {
    if block_index.is_block_of(book.file, request.block, area_id)
        and item_index.is_name_of(book.file, request.item, item_id) {
      promises.keeps_rules(
        book.file,
        area_id,
        item_id,
        languages.choose(book.file.languages, request.language),
        request.details,
        now,
        request.from,
        result,
      )
    }
  }

  // No other is answered or asked about. With the claim above, that's rule 6.
  claim if result is :answer(_) | :question(_) {
    (any area_id: Text { block_index.is_block_of(book.file, request.block, area_id) })
      and any item_id: Text { item_index.is_name_of(book.file, request.item, item_id) }
  }

  // Part of rule 2: nobody is given a collection that comes while they're away.
  claim if result is :answer(answer)
      and answer.collection is some(collection)
      and request.from is some(home) {
    home <= collection.date
  }

  // Rule 11: nobody is shown a blank in place of a warning, or of any other words.
  claim promises.shows_no_blank(result)

  language = languages.choose(book.file.languages, request.language)
  area_id = book.find_area(request.block)
    else return :error(Refusal { code: :unknown_block, message: "the rules don't list this block" })
  item_id = book.find_item(request.item) else {
    suggestions = book.suggest_items(request.item).map(id => named_item(book, id, language))
    return :unknown_item(Suggestions { suggestions })
  }

  Inquiry { book, area_id, item_id, language, now }.reply(request.details, request.from)
}

// Rule 9: giving a day changes nothing but the collection.
pub proof fn from_changes_only_the_collection(book: Rulebook, request: Request, now: Moment) {
  claim if advise(book, request, now) returns given
      and advise(book, Request { ..request, from: none }, now) returns plain {
    promises.differ_only_in_collection(given, plain)
  }
}
