// What sample-rules.json says of things that could start a fire, and of large appliances.
import ./advice { advise }
import ./asking {
  all_that_can_be_said, answer_for, answer_in, cost, drawn_details, friday_noon, request_for, sort,
}
import ./details { Value }
import ./helpers { date, sample_book }
import ./protocol { Answer, Request }

test "no rechargeable or built-in battery is sent to the curb, where it could set a truck on fire" {
  book = sample_book()
  for id, _ in book.file.items {
    if id == "other" { continue }
    expect sort(id, `{"battery":"built-in"}`, "1-1", book) is "drop-box" | "appliance"
  }

  // This question only decides whether its terminals are taped.
  expect sort("other", `{"battery":"built-in"}`) == "rechargeable?"
  expect sort("other", `{"battery":"built-in","rechargeable":"yes","fuel":"no"}`) == "drop-box"
  expect sort("other", `{"battery":"built-in","rechargeable":"no","fuel":"no"}`) == "drop-box"

  expect sort("power bank", `{"battery":"none","material":"plastic","size":9}`) == "drop-box"
  expect sort("battery") == "rechargeable?"
}

test "a loose lithium cell that's sorted as something else is taped and taken to the box" {
  cell = `{"battery":"none","fuel":"no","size":6,"material":"metal"`
  expect sort("other", cell + `}`) == "rechargeable?"

  lithium = answer_for("other", cell + `,"rechargeable":"yes"}`)
  expect lithium.category.id == "drop-box" and lithium.collection is none
  expect lithium.steps
    == ["Tape over the terminals.", "Take it to the box at the association's hall."]

  alkaline = answer_for("other", cell + `,"rechargeable":"no"}`)
  expect alkaline.category.id == "unburnable"
  expect alkaline.steps == ["Put it out in a see-through bag."]
}

const use_it_up = "Use it up, and don't puncture it."

test "a lighter that's sorted as something else is used up, and isn't recycled as plastic" {
  thing = `{"battery":"none","rechargeable":"no","size":8,"material":"plastic","condition":"clean"`
  expect sort("other", thing + `}`) == "fuel?"

  lighter = answer_for("other", thing + `,"fuel":"yes"}`)
  expect lighter.category.id == "unburnable"
  expect lighter.collection?.date == date("2027-01-13")
  expect lighter.steps == [use_it_up, "Put it out in a see-through bag."]

  comb = answer_for("other", thing + `,"fuel":"no"}`)
  expect comb.category.id == "plastic"
  expect comb.collection?.date == date("2027-01-15")
  expect comb.steps == ["Rinse it.", "Put it out in a see-through bag."]
}

test "something else that holds fuel is used up before a pickup or the box too" {
  heater =
    answer_for("other", `{"battery":"none","rechargeable":"no","size":50,"span":90,"fuel":"yes"}`)
  expect heater.category.id == "bulky" and cost(heater) == "400 = 2 x a"
  expect heater.steps
    == [use_it_up, "Book a pickup with the bulky waste center, and attach a fee sticker."]

  thing = `{"battery":"built-in","rechargeable":"yes"`
  expect sort("other", thing + `}`) == "fuel?"
  torch = answer_for("other", thing + `,"fuel":"yes"}`)
  expect torch.category.id == "drop-box"
  expect torch.steps
    == ["Tape over the terminals.", use_it_up, "Take it to the box at the association's hall."]
}

test "a refrigerator, a washing machine and an air conditioner go back to the retailer" {
  name = each("冷蔵庫", "れいぞうこ", "washing machine", "せんたくき", "せんたっき", "えあこん")
  expect sort(name) == "appliance"
  answer = answer_for(name)
  expect answer.collection is none and answer.fee is none
  expect answer.steps == ["Ask the retailer to take it back."]
}

test "whatever is said of something else, it only goes to the curb if it isn't rechargeable" {
  book = sample_book()
  block = each("1-1", "2-1")
  for details in all_that_can_be_said(book.file) {
    request = Request { ..request_for("other", block: block), details }
    :answer(answer) = advise(book, request, friday_noon) else continue
    if answer.method is :curbside { expect details.get("rechargeable") == Value.option("no") }
    if details.get("rechargeable") == Value.option("yes") {
      expect answer.category.id == "drop-box" and answer.steps.has("Tape over the terminals.")
    }
  }
}

test "whatever is said of something else, it's used up unless it's said to hold no fuel" {
  book = sample_book()
  block = each("1-1", "2-1")
  for details in all_that_can_be_said(book.file) {
    var request = Request { ..request_for("other", block: block), details }
    :answer(answer) = advise(book, request, friday_noon) else continue
    expect details.has("fuel")
    holds_fuel = details["fuel"] == Value.option("yes")
    expect answer.steps.has(use_it_up) == holds_fuel
    if holds_fuel { expect answer.category.id is not "burnable" | "plastic" }

    // Fuel changes no other category, and no fee.
    request.details["fuel"] = :option("yes")
    if advise(book, request, friday_noon) is :answer(fueled) {
      is_burned_or_melted = answer.category.id is "burnable" | "plastic"
      expect fueled.category.id
        == if is_burned_or_melted { "unburnable" } else { answer.category.id }
      expect fueled.fee == answer.fee
    }
  }
}

test "whatever is said of a large appliance, it's sorted as the television is" (
  said: List<(u8, u8)>,
) {
  book = sample_book()
  request = Request { ..request_for("television"), details: drawn_details(book.file, said) }

  television = answer_in(advise(book, request, friday_noon))
  for item in ["refrigerator", "washing-machine", "air-conditioner"] {
    expect advise(book, Request { ..request, item }, friday_noon) is :answer(answer)
      and answer.item.id == item
      and Answer { ..answer, item: television.item } == television
  }
}
