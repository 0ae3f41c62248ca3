import ./unit { Event }

fn for_a(event: Event) -> Message { :input(:for_unit("A", event)) }

test "each message is read" {
  expect parse("time 12.5") == Message.time(12500ms)
  expect parse("  demand   4294967295 ") == Message.input(:demand(4294967295))
  expect parse("report A 7 run_down") == for_a(:report(7, :run_down))
  expect parse("flow_lost A") == for_a(:flow_lost)
  expect parse("tripped A") == for_a(:tripped)
  expect parse("reset A") == for_a(:reset)
  expect parse("disable A") == for_a(:disable)
  expect parse("enable A") == for_a(:enable)
  expect parse("status") == Message.input(:status)
  expect parse("quit") == Message.input(:quit)
  expect parse(each("", " \t", "# quit")) is none
}

test "a bad line says what's wrong with it" {
  expect parse(each("quit now", "start A", "demand", "report A run_down")) fails :unknown_message
  expect parse([255, 254]) fails :unknown_message
  expect parse("time {each("soon", "nan", "inf", "1e300")}") fails :bad_time
  expect parse(
    "demand {each("-1", "1.5.0", "4294967296", "99999999999999999999")}"
  ) fails :bad_demand
  expect parse("report A {each("x", "-1", "99999999999999999999")} run_down") fails :bad_number
  expect parse("report A 1 stopping") fails :unknown_answer
}

test "a half goes up, and the limit applies after rounding" {
  expect parse("demand {each("1.5", "2.0", "02.49999999999999999999999")}")
    == Message.input(:demand(2))
  expect parse("demand 4294967295.4") == Message.input(:demand(4294967295))
  expect parse("demand {each("4294967295.5", "9223372036854775807.5")}") fails :bad_demand
}

type Digit = Int where 0 <= it <= 9

test "any decimal reading is taken as the nearest kW, if that's within the limit" (
  drawn_kw: u32,
  digits: [Digit; 12],
) {
  whole = each(Int(drawn_kw), 0, 4294967295)
  var text = "demand {whole}.", exact = i128(whole), scale = i128(1)
  for digit in digits {
    text.add("{digit}")
    exact = exact * 10 + digit
    scale *= 10
    if 2 * exact >= (2 * 4294967295 + 1) * scale {
      expect parse(text) fails :bad_demand
    } else {
      expect parse(text) is some(:input(:demand(kw))) and -scale < 2 * (kw * scale - exact) <= scale
    }
  }
}

test "a reading is digits, or digits on both sides of one point, and nothing else" {
  symbols = ["", "0", "7", ".", ",", "-", "+", "e"]
  var word = "", shape = ""
  for _ in 0..4 {
    symbol = symbols[each(0..symbols.size)]
    word.add(symbol)
    kind = if symbol == "0" or symbol == "7" { "9" } else { symbol }
    if kind != "9" or not shape.ends_with("9") { shape.add(kind) }
  }

  is_accepted = (parse("demand {word}") catch _ { none }) is not none
  expect is_accepted == (shape == "9" or shape == "9.9")
}

test "no line causes a panic" (start: u8, rest: List<u8>) {
  starts = ["", "time ", "demand ", "report A ", "reset "]
  _ = parse(concat([starts[start % 5], rest])) catch _ { none }
}

test "notices are written as words" {
  expect format(:alarm("A", :no_flow)) == "alarm no_flow A"
  expect format(:standby("A", "B")) == "standby B replaces A"
  expect format(:no_standby("A")) == "alarm no_standby A"
  expect format(:shortage_began) == "alarm short_of_capacity"
  expect format(:shortage_ended) == "cleared short_of_capacity"
  expect format(:unmet_demand_began) == "alarm unmet_demand"
  expect format(:unmet_demand_ended) == "cleared unmet_demand"
  expect format(:status("A", :queued, false, :disabled)) == "status A queued disabled"
  expect format(:status("A", :running, false, :normal)) == "status A running"
  expect format(:status("A", :awaiting(:stop_pump), true, :normal))
    == "status A awaiting stop_pump locked_out"
  expect format(:status("A", :idle, true, :disabled)) == "status A idle locked_out disabled"
  expect format(:handover("A", :out_of_service)) == "out_of_service A"
  expect format(:handover("A", :no_relief)) == "alarm no_relief A"
}
