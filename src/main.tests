// These tests run the real main, with the sample rules, on a simulated network and clock.
import server/scenarios { checkpoint, send_sigterm, udp_connect_to, write_bytes }
import ./helpers { sample_rules, sample_with, tokyo }

with scenarios

fn with_server(scenario: fn()) {
  scenarios.run(
    main,
    settings: ["--listen", "127.0.0.1:8090", "--rules", "rules.json"],
    files: [("rules.json", sample_rules)],
    () => {
      udp_connect_to("hallway", 8090)
      scenario()
    },
  )
}

// Returns the reply, which is empty if none came.
fn send(datagram: [u8], display: Str = "hallway") -> Text {
  write_bytes(display, datagram, 1s).bytes().utf8_lossy()
}

fn set_clock(tokyo_time: Str) {
  scenarios.move_clock(tokyo(tokyo_time) - Moment.from_ms(checkpoint().at))
}

test "a display is told an item's category and its next collection, with its request's id" {
  with_server(() => {
    set_clock("2027-01-08T12:00:00")
    expect send(
      `{"id":7,"block":"1丁目2番","item":"ﾍﾟｯﾄﾎﾞﾄﾙ","language":"en",`
        + `"details":{"condition":"clean","battery":"none"}}`
    )
      == `{"type":"answer","id":7,"item":{"id":"pet-bottle","name":"PET bottle"},`
        + `"category":{"id":"pet","name":"PET bottles"},"method":"curbside",`
        + `"steps":["Remove the cap and the label.","Rinse it."],`
        + `"collection":{"date":"2027-01-09","weekday":"saturday",`
        + `"put_out_by":"2027-01-09T08:00:00+09:00","holidays":[]},"assumed":[]}`
    expect send(`{"block":"1-2","item":"moon rock"}`)
      == `{"type":"unknown_item","suggestions":[{"id":"other","name":"その他の品物"}]}`
    expect send(`{"block":"9-9","item":"生ごみ"}`).contains(`"code":"unknown_block"`)
  })
}

test "a question comes with its options, in the resident's language" {
  with_server(() => {
    expect send(`{"block":"1-2","item":"平底锅"}`)
      == `{"type":"question","item":{"id":"frying-pan","name":"フライパン"},"detail":"size",`
        + `"text":"いちばん長い辺は何cmですか？",`
        + `"options":[{"id":"small","name":"30cm以下"},{"id":"large","name":"30cmを超える"}]}`
  })
}

test "an answer says what it took on trust, until the resident has said it" {
  with_server(() => {
    chair = `{"block":"1-2","item":"chair","language":"en"`
    expect send(chair + `}`).cut_text(`"assumed":`).1
      == `[{"detail":"size","text":"How long is its longest side, in cm?",`
        + `"options":[{"id":"small","name":"30 cm or less"},{"id":"large","name":"Over 30 cm"}],`
        + `"taken":["large"]},`
        + `{"detail":"battery","text":"Does it have a battery?",`
        + `"options":[{"id":"none","name":"No"},{"id":"removable","name":"Yes, and it comes out"},`
        + `{"id":"built-in","name":"Yes, built in"}],"taken":["none"]}]}`
    expect send(chair + `,"details":{"size":80,"battery":"none"}}`).ends_with(`"assumed":[]}`)
  })
}

test "a chair's answer has its pickup, its deadline and its fee, and the deadline ends the offer" {
  with_server(() => {
    request = `{"block":"1-2","item":"chair","language":"en"}`
    set_clock("2027-01-08T18:59:59")
    expect send(request).contains(
      `"collection":{"date":"2027-01-12","weekday":"tuesday",`
        + `"put_out_by":"2027-01-12T08:00:00+09:00","book_by":"2027-01-08T19:00:00+09:00",`
        + `"holidays":[]},"fee":{"yen":400,"stickers":[{"id":"a","name":"A sticker","count":2}]},`
    )
    scenarios.wait(1s)
    expect send(request).contains(`"date":"2027-01-26"`)
  })
}

fn pan_with(fields: Str) -> Text {
  `{"id":7,"block":"1-2","item":"frying-pan","language":"en","details":{"size":26}` + fields + `}`
}

test "a `from` gives a later collection and adds no field, and null is the same as none" {
  with_server(() => {
    set_clock("2027-01-08T12:00:00")
    plain = send(pan_with(""))
    expect plain.contains(`"collection":{"date":"2027-01-13",`)
    expect send(pan_with(`,"from":null`)) == plain
    expect send(pan_with(`,"from":"2027-01-14"`)) == plain.replace("2027-01-13", "2027-01-27")
  })
}

test "a `from` that isn't a real date, written as the rules file's are, is refused" {
  with_server(() => {
    for from in [
      `"2027-02-30"`,
      `"2027/01/14"`,
      `"2027-01-14T08:00:00+09:00"`,
      `""`,
      `20270114`,
      `"2027-1-14"`,
      `"20270114"`,
      `" 2027-01-14"`,
      `"２０２７-01-14"`,
      `"10000-01-01"`,
      `20832`,
      `false`,
      `[2027,1,14]`,
      `{"year":2027,"month":1,"day":14}`,
    ] {
      expect send(pan_with(`,"from":` + from))
        .starts_with(`{"type":"error","id":7,"code":"bad_request"`)
    }
  })
}

test "a size that nothing could have is refused" {
  with_server(() => {
    for size in ["0", "-5", "1e999", "null"] {
      expect send(`{"block":"1-2","item":"toy","details":{"size":` + size + `}}`)
        .contains("bad_request")
    }
  })
}

test "a size may have three decimal places but no more, and a number in quotes is no size" {
  with_server(() => {
    for (size, expected) in [
      ("0.001", `"category":{"id":"unburnable"`),
      ("30.001", `"category":{"id":"bulky"`),
      ("30.0001", `"code":"bad_request"`),
      (`"30"`, `"code":"bad_detail"`),
    ] {
      expect send(
        `{"block":"1-2","item":"frying-pan","language":"en","details":{"size":` + size + `}}`
      ).contains(expected)
    }
  })
}

test "a request is checked for its form, then its block, then its item, and then its details" {
  with_server(() => {
    for (fields, start) in [
      (`"block":"1-2","item":"plate"`, `{"type":"error","code":"bad_detail"`),
      (`"block":"1-2","item":"moon rock"`, `{"type":"unknown_item"`),
      (`"block":"9-9","item":"moon rock"`, `{"type":"error","code":"unknown_block"`),
      (
        `"block":"9-9","item":"moon rock","from":"2027-02-30"`,
        `{"type":"error","code":"bad_request"`,
      ),
    ] {
      expect send(`{"language":"en","details":{"weight":3},` + fields + `}`).starts_with(start)
    }
  })
}

test "an id may be negative, and one that isn't a whole number is refused and not sent back" {
  with_server(() => {
    start = `{"block":"1-2","item":"umbrella","language":"en","id":`
    expect send(start + "-7}").starts_with(`{"type":"answer","id":-7,`)
    for id in [`"7"`, "7.5"] {
      reply = send(start + id + "}")
      expect reply.starts_with(`{"type":"error","code":"bad_request"`)
      expect not reply.contains(`"id":`)
    }
  })
}

test "the same request gets a later date once the round's own cutoff passes" {
  with_server(() => {
    request = `{"block":"2-1","item":"生ごみ"}`
    set_clock("2027-01-08T07:29:50")
    expect send(request).contains(`"put_out_by":"2027-01-08T07:30:00+09:00"`)
    scenarios.wait(10s)
    expect send(request).contains(`"put_out_by":"2027-01-12T07:30:00+09:00"`)
  })
}

test "a malformed request is told what's wrong with it" {
  with_server(() => {
    reply = send(`{"id":3,"block":"1-2","item":"can","colour":"red"}`)
    expect reply.starts_with(`{"type":"error","id":3,"code":"bad_request"`)
    expect reply.contains("colour")
    expect send(`{"block":"1-2"}`).contains("bad_request")
  })
}

test "a datagram that isn't a request gets no reply" {
  with_server(() => {
    expect send([0, 1, 0xff]) == ""
    expect send("[1]") == ""
    expect send(send(`{"block":"1-2","item":"umbrella"}`)) == ""
    expect send(send(`{"item":"can"}`)) == ""
  })
}

test "a datagram that repeats a field gets no reply" {
  with_server(() => {
    expect send(`{"block":"1-2","item":"umbrella","item":"umbrella"}`) == ""
    expect send(`{"block":"1-2","item":"umbrella","details":{"size":26,"size":26}}`) == ""
  })
}

test "displays that ask at the same time each get their own reply" {
  with_server(() => {
    items = ["umbrella", "chair", "toy"]
    for item in items { udp_connect_to(item, 8090) }
    replies = simulate(
      only: [],
      () => tasks.map_index(3, at => send(`{"block":"1-1","item":"` + items[at] + `"}`, items[at])),
    )
    for at, reply in replies { expect reply.contains(`"item":{"id":"` + items[at]) }
  })
}

test "each start tells the operator when the calendar runs out" {
  with_server(() => {
    send_sigterm()
    since = checkpoint()
    scenarios.start([])
    expect since.was_logged("collections are known through 2028-03-31")
  })
}

test "SIGTERM stops the server cleanly" {
  with_server(() => {
    since = checkpoint()
    send_sigterm()
    expect since.exit_codes() == [0]
  })
}

test "the server doesn't start on rules that have a mistake" {
  (right, wrong, message) = each(
    ("残飯", "", "item food-scraps: a name is blank"),
    (`["bulky"], "yen": 400`, `["bulky"], "yen": 100`, "fee 1: the stickers can't add up to 100"),
    ("Use it up, and don't puncture it.", "", "step 4: needs a translation for en"),
    (`"notice": 3`, `"notice": 0`, ":17: notice must be 1 to 30"),
  )
  scenarios.run(main, autostart: false, files: [("rules.json", sample_with(right, wrong))], () => {
    run = scenarios.run_command("--listen 127.0.0.1:8090 --rules rules.json")
    expect run.exit_code == 2
    expect run.stderr.contains(message)
  })
}
